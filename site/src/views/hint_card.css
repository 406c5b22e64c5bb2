.hint { display: flex; flex-wrap: wrap; gap: 0 0.6rem; align-items: center; justify-content: end; padding: 0.5rem 0.6rem 0.5rem 1rem; background: #ffd25740; outline: none; scroll-margin-block: 1rem; }
p { flex: 1 1 16rem; align-content: center; min-height: 2lh; margin: 0; font-size: 0.875rem; line-height: 1.35; }
