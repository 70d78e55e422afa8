// Goes around the forms that a visitor sees, and shows what the app is for.
pub view Porch(children: view()) {
  <main class="porch">
    <div class="pitch">
      <p class="name">"Room Left to Design"</p>
      <p class="muted">
        "Each specialist states the range they can accept, and the team narrows to a value inside everyone's limits."
      </p>
      <svg viewBox="0 0 400 170" aria-hidden="true">
        <rect class="shared" x="160" y="0" width="100" height="170"/>
        <rect class="structures" x="70" y="14" width="250" height="16" rx="3"/>
        <rect class="brakes" x="160" y="44" width="240" height="16" rx="3"/>
        <rect class="stowage" x="0" y="74" width="260" height="16" rx="3"/>
        <rect x="160" y="108" width="100" height="7" rx="2"/>
        <rect x="192" y="126" width="50" height="7" rx="2"/>
        <path d="M220 142 l8 8 l-8 8 l-8 -8 z"/>
      </svg>
    </div>
    <div class="stack">children()</div>
  </main>
}
