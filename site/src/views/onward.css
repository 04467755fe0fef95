.onward { --gap: 0.4rem 0.75rem }
.forecast { flex: 1 1 9rem }
