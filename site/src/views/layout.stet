// The frame around every screen.
import icons { Icon }
import router

pub view Layout(children: view()) {
  live section = router.segments().first() else ""

  <div class="shell">
    <header>
      <a class="brand" href="/"><Icon name={icons.languages}/>"Hearing Interpreter Teams"</a>
      <nav>
        <a href="/" aria-current={if @section is "" | "hearings" { "page" }}>
          <Icon name={icons.route}/>
          "Tour"
        </a>
      </nav>
    </header>
    <main class="flow">children()</main>
  </div>
}
