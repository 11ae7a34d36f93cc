/* A run can be deleted or edited from far down the page. */
.unstored { position: sticky; top: 0.5rem; z-index: 10; display: flex; flex-wrap: wrap; align-items: center; gap: 0.5rem }
.unstored p { flex: 1 1 20rem }
