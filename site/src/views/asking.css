.choices { display: grid; grid-template-columns: 1fr 1fr; gap: 0.5rem }
.choices button { justify-content: start; min-height: 2.5rem }

.letter {
  flex: none;
  width: 1.4rem;
  border-radius: 50%;
  background: var(--water);
  color: white;
  font-weight: 700;
  line-height: 1.4rem;
}

.switch-task { align-self: start; justify-self: start }
