// The first screen, which shows how the open round stands and what's left to walk.
import icons { Icon }
import ../../share/standing { Board }
import ../../src/board
import ../../src/claims
import ./layout { Shell }
import ./progress { DueDate, NoRound, Progress }
import ./stretch_cards { FreeStretch, OwnClaim, TheirClaim }

view RoundScreen() at "/" in Shell {
  live current = await Server.board.current()
  live held = await Server.claims.list()

  if @current is some(current) {
    <title>{current.issue.title}</title>
    <header>
      <hgroup><h1>{current.issue.title}</h1><DueDate due={current.issue.due}/></hgroup>
      <a class="button primary" href="/walk/{current.round_id}">
        <Icon name={icons.pen_line}/>"Report a walk"
      </a>
    </header>
    <Progress board={current}/>
    <Claims title="Yours to deliver" current={current} held={@held.filter(it => it.is_mine)}/>
    <FreeStretches current={current}/>
    <Claims title="Claimed by others" current={current} held={@held.filter(it => not it.is_mine)}/>
  } else {
    <NoRound/>
  }
}

view Claims(title: Str, current: Board, held: List<claims.Listed>) {
  if held.is_empty() { return }
  <section>
    <h2>{title}</h2>
    <ul class="stretches">
      for one in held {
        street = current.streets.first_where(it => it.id == one.street_id) else continue
        if one.is_mine {
          <OwnClaim round_id={current.round_id} street={street} held={one}/>
        } else {
          <TheirClaim street={street} held={one}/>
        }
      }
    </ul>
  </section>
}

view FreeStretches(current: Board) {
  <section>
    if current.door_count() == 0 {
      <p class="empty">
        "There are no addresses yet. They'll appear here when the secretary adds them."
      </p>
    } else if current.count(:delivered) == current.door_count() {
      <div class="empty">
        <Icon name={icons.party_popper}/>
        <h2>"That's every door. Thank you!"</h2>
      </div>
    } else if current.count(:missed) == 0 {
      <p class="empty">"Every door that's left has been claimed."</p>
    } else {
      <hgroup>
        <h2>"Fancy a stroll?"</h2>
        <p>"These doors are still missed. Claim a stretch, and nobody else can take it."</p>
      </hgroup>
      <ul class="stretches">
        for street in current.streets {
          for houses in street.stretches.map(homes => homes.map(it => it.house))
              key houses.map(it => it.label()).join(",") {
            <FreeStretch round_id={current.round_id} street={street} houses={houses}/>
          }
        }
      </ul>
    }
  </section>
}
