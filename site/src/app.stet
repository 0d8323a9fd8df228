import widgets/toasts
import widgets/tooltips
import ./sound/speaker { Speaker }
import ./sound/web_audio { WebAudio }
import ./state/opening
import ./views/change_list { ChangeList }
import ./views/controls { Caption, Controls }
import ./views/editor { Editors }
import ./views/keys
import ./views/pool { Pool }
import ./views/shelf { Shelf }
import ./views/toolbar { Toolbar }

with Speaker = WebAudio {}

task open_tunes { opening.show_first_tunes() }

view Page() {
  <div class="page dark" on.keydown={keys.press(event)}>
    <header class="masthead">
      <hgroup>
        <h1>
          <span class="from-tadpole">"Tadpole Tune"</span> <i>" to "</i> <span class="from-frog">
            "Frog Tune"
          </span>
        </h1>
        <p>"Write two tunes, and hear one grow into the other by one small change a lap."</p>
      </hgroup>
      <Toolbar/>
    </header>
    <main>
      <section class="poolside" aria-label="The pool">
        <div class="basin"><Pool/></div>
        <Caption/>
        <Controls/>
        <Shelf/>
      </section>
      <Editors/>
      <ChangeList/>
    </main>
    <keys.Help/>
    <toasts.ToastList/>
    <tooltips.Tooltips/>
  </div>
}
