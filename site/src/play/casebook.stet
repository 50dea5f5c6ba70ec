// The list of oddities, and their pins on the map.
import ../founding/plan { Site }
import ../rules/oddity { Oddity }
import ../rules/square { reference }
import ../rules/trail { can_carry_on }
import ./hints
import ./session

// How an oddity stands in the era that's showing. In a hard game, it's unjudged until a dig has
// passed its era.
type CaseStanding = waiting | deeper | unjudged | explained

data Case { key number: Int, site: Site, standing: CaseStanding }

live cases = List.filled_by(session.atlas.plan.sites.size, at => {
  site = session.atlas.plan.sites[at]
  Case { number: at + 1, site, standing: standing_of(site.oddity()) }
})

fn standing_of(oddity: Oddity) -> CaseStanding {
  match session.standing.verdict_on(oddity) {
    :explained => :explained
    :unjudged => :unjudged
    :needs_a_tile(era) => if era == session.era { :waiting } else { :deeper }
  }
}

var chosen: Int? = none
var pointed_at: Int? = none

task close_for_a_new_town {
  restart on session.charter

  @chosen = none
  @pointed_at = none
}

fn choose(number: Int) {
  @chosen = if @chosen == number { none } else { number }
}

pub view Casebook() {
  live explained = @cases.count(case => case.standing == :explained)

  <aside class="notebook light" aria-label="Oddities">
    <header>
      <h2>"Oddities"</h2>
      <p class="tally">"{@explained} of {@cases.size} explained"</p>
    </header>
    if session.is_hard {
      <p class="counts">
        <strong>{session.saved.failed_digs.with_noun("failed dig", "failed digs")}</strong>
        " · {session.saved.hints.with_noun("hint", "hints")}"
      </p>
    }
    for standing in CaseStanding.all {
      group = @cases.filter(case => case.standing == standing)
      if group.is_empty() { continue }
      <section class="cases-{standing.name}">
        <h3>{heading(standing)}</h3>
        <ul>
          for case in group { <Card case={case}/> }
        </ul>
      </section>
    }
  </aside>
}

fn heading(standing: CaseStanding) -> Text {
  match standing {
    :waiting => "Needs a tile in {session.era.date}"
    :deeper if session.era != :today => "The trail leads deeper"
    :deeper | :unjudged => "Still a mystery"
    :explained => "Explained"
  }
}

view Card(case: Case) {
  live story = case.site.story
  live is_chosen = @chosen == case.number

  <li
    id="case-{case.number}"
    class="case"
    class.chosen={@is_chosen}
    on.pointerenter={if not event.touch { @pointed_at = case.number }}
    on.pointerleave={@pointed_at = none}
  >
    <button class="plain" aria-expanded={@is_chosen} on.click={choose(case.number)}>
      <span class="disc standing-{case.standing.name}">"{case.number}"</span>
      <span class="question">{session.atlas.tell(@story.question)}</span>
    </button>
    if case.standing == :explained {
      <p class="answer">{session.atlas.tell(@story.answer)}</p>
    } else if @is_chosen or case.standing is :waiting | :unjudged {
      <p class="evidence">{@story.evidence}</p>
    }
    if case.standing == :waiting and lead(case.site) is some(text) { <p class="lead">{text}</p> }
    if @is_chosen {
      <footer>
        <span class="place">{whereabouts(case.site)}</span>
        if case.standing is :waiting | :unjudged {
          <button class="small" on.click={hints.ask(case.number)}>"Ask for a hint"</button>
        }
      </footer>
    }
  </li>
}

fn lead(site: Site) -> Text? {
  if not can_carry_on(session.game, site.oddity(), session.era) {
    return "The tile for this has gone elsewhere. Lift it, or try another trail in a layer above."
  }

  if site.story.era() == session.era { return none }
  "The cause is older. What was left by {session.era.date}?"
}

fn whereabouts(site: Site) -> Text {
  references = site.place.map(square => reference(square))
  match site.oddity().extent() {
    :somewhere => "At {references.join(" or ")}"
    :all_along => "All along {references.join(", ")}"
  }
}

// Outlines the place of the oddity that's being read.
pub view Places() {
  <g class="places" aria-hidden="true">
    for case in @cases if case.number == (@pointed_at else @chosen) {
      for square in case.site.place {
        <path data-square={reference(square)} d={session.sheet.plots[square].frame}/>
      }
    }
  </g>
}

// The pins repeat the list's buttons, so they're left out of the Tab order.
pub view Pins() {
  <g class="pins" aria-hidden="true">
    for case in @cases {
      <Pin
        site={case.site}
        number={case.number}
        class="standing-{case.standing.name}"
        on.click={
          choose(case.number)
          await next_draw()
          Window.scroll_into_view("case-{case.number}")
        }
      />
    }
  </g>
}

pub view Pin(site: Site, number: Int, ...g) {
  <g
    class="pin shift-{session.sheet.pin_shifts[number - 1].name}"
    role="presentation"
    transform="translate({session.sheet.warp.spot(site.pin).text()})"
    data-tip={session.atlas.tell(site.story.question)}
    ...
  >
    <circle r="11"/>
    <text>"{number}"</text>
  </g>
}
