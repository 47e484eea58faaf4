// Call Shift Swap Rings finds trades among three, four or five doctors when no direct swap exists.
import ./views/roster_page { RosterPage }

view Page() {
  <div class="app">
    <header class="top-bar">
      <h1><img src="/logo.svg" alt=""/>"Call Shift Swap Rings"</h1>
    </header>
    <main><RosterPage/></main>
  </div>
}
