.arena { display: grid; grid-template-columns: minmax(0, 1fr); gap: 1rem }

@media (min-width: 60rem) {
  .arena { grid-template-columns: minmax(0, 1fr) 16.5rem }
}

.picture { position: relative }
.invitation { position: absolute; inset: 0; display: grid; place-content: center; justify-items: center; gap: 1rem; background: #0a1c22b0; font-size: 1.2rem }
