// The last screen, on which the lane gives your eulogy.
import icons { Icon }
import widgets/toasts
import ../game
import ../rules/life { Life }
import ../story/eulogy { Passage, eulogy_for }
import ../street/people { Portrait }
import ./parts { Heading, VowName }

action copy_out(text: Text) {
  skip if running

  if await Clipboard.write(text) {
    toasts.show("The eulogy has been copied.", kind: :success)
  } else {
    toasts.show("This browser wouldn't copy it.", kind: :error)
  }
}

pub view Mourning(life: Life) {
  live speech = eulogy_for(game.name, life, game.edition)

  <article class="story eulogy">
    <Heading above="Read aloud at the crossing" title={@speech.title}/>
    <p>{@speech.opening}</p>
    for passage in @speech.passages key passage.vow.deed {
      <VowRemembered life={life} passage={passage}/>
    }
    <footer>
      for paragraph in @speech.closing { <p>{paragraph}</p> }
    </footer>
    <div class="row">
      <button class="primary" on.click={copy_out(@speech.written_out())}>
        <Icon name={icons.clipboard_copy}/>
        "Copy the eulogy"
      </button>
      <button on.click={game.ask_to_start_over()}>"Live another life"</button>
    </div>
  </article>
}

view VowRemembered(life: Life, passage: Passage) {
  <section>
    <h3><VowName vow={passage.vow} life={life}/></h3>
    for paragraph in passage.paragraphs { <p>{paragraph}</p> }
    for sentence in passage.big_days { <p class="big-day">{sentence}</p> }
    if not passage.unanswered.is_empty() {
      <p class="unanswered">{passage.unanswered.join(" ")}</p>
    }
    for tribute in passage.tributes {
      <figure>
        <Portrait neighbor={tribute.speaker}/>
        <blockquote>{tribute.words}</blockquote>
        <figcaption>"{tribute.speaker.called}, on {tribute.subject}"</figcaption>
      </figure>
    }
  </section>
}
