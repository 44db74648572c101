<style>
  body { font: 15px/1.4 system-ui, sans-serif; color: #222; max-width: 70rem; margin: 2rem auto; padding: 0 1rem; }
  section { border-left: 4px solid #2e7d32; padding: .5rem 1rem; margin: 1rem 0; content-visibility: auto; contain-intrinsic-size: auto 16rem; }
  section.held { border-color: #b3261e; background: #fdf1f0; }
  h3 { font-size: 1rem; margin: 0 0 .5rem; }
  .slots { display: flex; flex-wrap: wrap; gap: 1rem; }
  figure { margin: 0; width: 10rem; }
  figcaption { font-size: .8rem; overflow-wrap: anywhere; }
  img, .gap, .no-room { box-sizing: border-box; width: 10rem; height: 10rem; border: 1px solid #ccc; border-radius: 4px; }
  img { display: block; object-fit: contain; background: #fff; }
  .gap { display: grid; place-items: center; border: 2px dashed #b26a00; color: #8a5200; }
  .no-room { display: grid; place-items: center; background: #eee; color: #555; }
</style>
