.map-bar {
  display: flex;
  flex-wrap: wrap;
  align-items: center;
  justify-content: space-between;
  gap: 0.25rem;
  min-height: 2.5rem;
  margin-top: 0.5rem;
}

small { flex: 1 1 14rem }
