.post-links { display: flex; flex-wrap: wrap; gap: 0 .5rem; max-width: 20rem; white-space: nowrap }
