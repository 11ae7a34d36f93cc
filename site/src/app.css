.arena { display: grid; grid-template-columns: minmax(0, 1fr); gap: 1rem }

@media (min-width: 60rem) {
  .arena { grid-template-columns: minmax(0, 1fr) 16.5rem }
}

.picture { position: relative }

.invitation {
  position: absolute;
  top: 50%;
  left: 50%;
  translate: -50% -50%;
  display: grid;
  justify-items: center;
  gap: 1rem;
  width: min(24rem, 90%);
  padding: 1.5rem;
  text-align: center;
}
