.editor { width: min(42rem, 100vw - 1rem); max-width: none }
form { max-width: none }
output { margin-right: auto; font-size: 1.1rem; font-weight: 600 }
