import widgets/dialog
import ../rules/distance { distance }
import ./alignment { Alignment, Legend }
import ./words { edits_in_words }

pub view Help(on.close) {
  <dialog.Dialog aria-label="How to play" class="help" on.close={on.close()}>
    <h2 tabindex="-1" autofocus>"How to play"</h2>
    <p>
      "Hold up any sign you like. A traveler says only the smallest number of single-letter edits "
      "that would turn it into their name, and joins you when that's none at all."
    </p>
    <p>"Suppose that the name is MARINA."</p>
    <Example sign="KARINKA">"A near miss gets a small number."</Example>
    <Example sign="">"A blank sign gives the length."</Example>
    <Example sign="AAAAAAA">"Seven As, less five edits, means that the name has two."</Example>
    <Example sign="RN">"Four insertions are enough, so R comes before N."</Example>
    <Legend/>
    <p>
      "A flight has three stars: for meeting everyone, for using no more signs than par, and for "
      "taking no hints. Play the flights in any order."
    </p>
    <footer><button class="primary" on.click={on.close()}>"Got it"</button></footer>
  </dialog.Dialog>
}

view Example(sign: Str, children: view()) {
  <figure>
    <Alignment sign={sign} name="MARINA"/>
    <figcaption><b>"“{edits_in_words(distance(sign, "MARINA"))}.” "</b>children()</figcaption>
  </figure>
}
