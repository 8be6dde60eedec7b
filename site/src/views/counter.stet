// The cook's side of the stall: two trays, with the stove between them.
import icons { Icon }
import ../plan { Mark }
import ../play
import ../roll { Word }
import ./stove { Stove }

table Ingredient | title: Str | purpose: Str {
  chapati        | "Chapatis" | "go outside"
  omelet         | "Omelets"  | "go inside"
}

pub view Counter() {
  <div class="counter" class.busy={play.customers.size > 5}>
    <Tray
      kind={:chapati}
      words={play.game.evening.start.wrappers}
      left={play.stall.wrappers}
      picked={play.pan.wrapper}
      on.pick={play.pick_wrapper(value)}
    />
    <Tray
      kind={:omelet}
      words={play.game.evening.start.fillings}
      left={play.stall.fillings}
      picked={play.pan.filling}
      on.pick={play.pick_filling(value)}
    />
    <div class="middle"><Stove/></div>
  </div>
}

// A used ingredient leaves its outline behind, so that the others don't move.
view Tray(kind: Ingredient, words: [Word], left: [Word], picked: Word?, on.pick: Word) {
  <section class="tray {kind.name}s" aria-label={kind.title}>
    <h2>"{kind.title} " <small>{kind.purpose}</small></h2>
    <div class="pile">
      for word in words {
        mark = mark_on(kind, word)
        <button
          class="plain {kind.name}"
          aria-label="{word} {kind.name}"
          aria-description={mark?.name}
          class.pencilled={mark == :pencilled}
          class.clashing={mark == :clashing}
          aria-pressed={picked == word}
          disabled={not left.has(word)}
          on.click={on.pick(word)}
        >
          {word}
          if mark is not none {
            <span class="mark">
              <Icon name={if mark == :clashing { icons.triangle_alert } else { icons.pencil }}/>
            </span>
          }
        </button>
      }
    </div>
  </section>
}

fn mark_on(kind: Ingredient, word: Word) -> Mark? {
  match kind {
    :chapati => play.plan.wrapper_mark(word)
    :omelet => play.plan.filling_mark(word)
  }
}
