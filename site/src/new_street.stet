// A button for each grade of street that can be dealt.
import ./dealing
import ./rules/grade { Grade }

pub view NewStreet() {
  <section class="new-street">
    <header>
      <h3>"A new street"</h3>
      <span role="status">
        if dealing.awaited is some(grade) { "Dealing a {grade.title}…" }
      </span>
    </header>
    <div class="grades">
      for grade in Grade.all {
        link = if grade.most == grade.least + 1 { "or" } else { "to" }
        pars = "Par {grade.least} {link} {grade.most}"
        <button
          aria-label="Deal a {grade.title}"
          aria-description={pars}
          class.awaited={dealing.awaited == grade}
          on.click={dealing.deal(grade)}
        >
          {grade.title}
          <small>{pars}</small>
        </button>
      }
    </div>
  </section>
}
