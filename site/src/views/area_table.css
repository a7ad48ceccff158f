.measuring { display: flex; flex-wrap: wrap; align-items: start; align-content: start; height: 100%; overflow-y: auto; }
.areas { flex: 1 1 24rem; min-width: 0; margin-inline: 1rem; }

ul { --field-width: 7.5rem; margin: 0; padding: 0; outline: none; }
li { display: flex; align-items: center; gap: 0.3rem; margin: 0.25rem 0.25rem 0 1rem; }
li b { width: 0.8rem; }

@media (width < 900px) {
  ul { display: flex; flex-wrap: wrap; }
}
