<style>
  body { max-width: 52rem; margin: 2rem auto; padding: 0 1rem; font: 1rem / 1.45 Palatino, "Palatino Linotype", serif; color: #222; }
  h2 { margin-top: 2.5rem; border-bottom: 2px solid #3f6647; color: #3f6647; break-after: avoid; }
  article { display: flex; flex-wrap: wrap; gap: 0.5rem 2rem; margin-block: 1.25rem; break-inside: avoid; }
  article div { flex: 3 16rem; }
  article h3, article p { margin: 0 0 0.25rem; }
  small { color: #666; }
  blockquote { flex: 2 12rem; margin: 0; padding: 1rem; border-radius: 3rem 3rem 0 0; background: #eceee4; font-size: 0.9rem; text-align: center; white-space: pre-wrap; }
</style>
