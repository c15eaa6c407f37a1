.boarding {
  display: grid;
  grid-template-columns: repeat(auto-fit, minmax(min(100%, 18rem), 1fr));
  align-items: center;
  gap: 1.5rem 4rem;
  padding: clamp(1.25rem, 4vw, 3rem);
  padding-bottom: clamp(9rem, 20vw, 15rem);
  border-radius: calc(var(--radius) * 1.6);
  background: url(/dawn.svg) bottom / max(100%, 38rem) no-repeat, var(--before-dawn);
}

.boarding h1 { color: #fff; font-size: clamp(2rem, 4vw, 3rem) }
.boarding hgroup p { color: #dfe1f5; font-size: 1.1rem }
