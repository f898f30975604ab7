// The frame around every screen.
import icons { Icon }
import router
import widgets/dialog
import widgets/toasts
import widgets/tooltips
import ./office
import ./parts/backup { RestoreButton, SampleButton }
import ./rules/dates { day_text }

pub view Layout(children: view()) {
  <div class="shell side">
    <header>
      <a class="brand" href="/"><Icon name={icons.sun}/>"Commission Book"</a>
      <nav aria-label="Main">
        <a href="/" aria-current={current([""])}><Icon name={icons.layout_dashboard}/>"Overview"</a>
        <a href="/sales" aria-current={current(["sales"])}>
          <Icon name={icons.solar_panel}/>"Sales"
        </a>
        <a href="/visits" aria-current={current(["visits"])}>
          <Icon name={icons.map_pin}/>"Visits"
        </a>
        <a href="/pay" aria-current={current(["pay"])}><Icon name={icons.receipt_text}/>"Pay"</a>
        <a href="/teams" aria-current={current(["teams", "agents"])}>
          <Icon name={icons.users}/>"Teams"
        </a>
        <a href="/setup" aria-current={current(["setup"])}>
          <Icon name={icons.sliders_horizontal}/>"Setup"
        </a>
      </nav>
      <p class="today wide-only">"Today is {day_text(office.today)}"</p>
    </header>
    <main class="flow">
      if not office.is_ready {
        <p class="muted" role="status">"Opening the book…"</p>
      } else if office.is_damaged or office.is_refused {
        <Unreadable/>
      } else {
        if office.is_sample { <SampleNotice/> }
        children()
      }
    </main>
    <dialog.ConfirmDialog/>
    <toasts.ToastList/>
    <tooltips.Tooltips/>
  </div>
}

fn current(sections: [Str]) -> Literal? {
  if sections.has(router.segments().first() else "") { "page" } else { none }
}

view SampleNotice() {
  fn leave() {
    office.open_sample(false)
    router.push("/")
  }

  <aside class="sample-notice">
    <span>
      <strong>"This is a sample book."</strong> <span class="wide-only">
        " Its people are made up, so try anything."
      </span>
    </span>
    <button class="small" on.click={leave()}>"Open my own book"</button>
  </aside>
}

// No screen is drawn, since it would show an empty book in place of the real one.
view Unreadable() {
  <div class="empty">
    <h1>"This book can't be read"</h1>
    if office.is_refused {
      <p>"This browser won't let the page open it, so nothing can be changed. Try reloading."</p>
    } else {
      <p>
        "It's damaged, or was saved by a newer version of this page. It has been left as it is."
      </p>
    }
    <div class="row">
      if office.is_damaged { <RestoreButton/> }
      <SampleButton/>
    </div>
  </div>
}
