// The order in which a hearing's languages get interpreters, when there aren't enough for all.
import extra/sortable { Sortable }
import ../plan
import ../rules/hearing { Hearing }

pub view PrioritiesPanel(hearing: Hearing) {
  <section class="panel priorities">
    <header><h2>"Most pressing first"</h2></header>
    <p class="muted">
      "Drag to reorder. When two languages need one interpreter, the earlier gets them. "
      "While the public speaks, advertised languages come first."
    </p>
    <Sortable
      label="Languages in order of need"
      flow={:across}
      items={hearing.distinct_needs()}
      id={language => language}
      name={language => "{language.short}"}
      on.move={plan.move_need(hearing.id, value)}
    >
      view row(language) {
        <span class="language" data-language={language}>{language.short}</span>
      }
    </Sortable>
  </section>
}
