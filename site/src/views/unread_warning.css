.unread { display: flex; flex-wrap: wrap; align-items: center; gap: 0.5rem }
.unread p { flex: 1 1 20rem }
