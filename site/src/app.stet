import ./views/coach { Coach }
import ./views/record { Record }
import ./views/stage { Stage }

view Page() {
  <div class="lab dark">
    <header class="masthead">
      <h1><img src="/icon.svg" alt="" width="28" height="28"/>"Ice Fabric Lab"</h1>
    </header>
    <main class="workbench">
      <Stage/>
      <Coach/>
      <Record/>
    </main>
  </div>
}
