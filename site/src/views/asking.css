.choices { display: grid; grid-template-columns: repeat(2, minmax(0, 1fr)); gap: 0.5rem }
.choices button { justify-content: start; min-height: 2.5rem; white-space: normal; text-align: start }

.letter {
  flex: none;
  width: 1.4rem;
  border-radius: 50%;
  background: var(--water);
  color: white;
  font-weight: 700;
  line-height: 1.4rem;
  text-align: center;
}

.switch-task { align-self: start; justify-self: start }
