// The rules in full. The figures come from the rules' own constants.
import widgets/dialog
import widgets/shortcuts
import ../keys
import ../rules/body { Shelter }
import ../rules/timeline
import ../session
import ../words { percent_of, seconds }

pub view Help() {
  <dialog.Dialog class="help" aria-label="How to play" on.close={session.close_sheet()}>
    <h2 tabindex="-1" autofocus>"How to keep crayfish"</h2>
    <p>
      "Raise every crayfish to size {body.adult_size}, with both its claws. You can pause whenever you like, and still feed and move things."
    </p>
    <dl class="topics">
      <Topic title="Filling out">
        "A crayfish fills its shell slowly by grazing, and a meal adds {percent_of(body.meal)}%. Click one to feed it, or click the gravel to drop a pellet for whoever gets there first. At {percent_of(body.restless_fullness)}% it stops eating and heads for home."
      </Topic>
      <Topic title="Shedding">
        "It sheds at {percent_of(Shelter.roomy.sheds_at)}% in a cave with room to grow, at {percent_of(Shelter.tight.sheds_at)}% in one that only just fits, and at {percent_of(Shelter.open.sheds_at)}% anywhere. It's then a size bigger, and soft for {seconds(body.ticks_soft)}. But one whose home has room to grow sheds only there, and holds off until it's inside, however full it is. If it loses that home or that room, it stops holding off at once."
      </Topic>
      <Topic title="Caves">
        "The number on a cave is the largest size that fits. The strongest crayfish chooses first, and takes the snuggest cave with room to grow, so a narrow doorway is how you save one for somebody small. Adults need none. Drag a cave to move it."
      </Topic>
      <Topic title="Claws">
        "Soft in a cave is safe. Soft in the open, a crayfish can lose a claw, which costs it rank and takes {body.molts_to_regrow} molts to come back, even if that means growing past size {body.adult_size}."
      </Topic>
      <Topic title="Minerals">
        "From {percent_of(body.storing_fullness)}%, a crayfish takes minerals from the water: {body.shell_minerals(1)} for each size of its next shell. It won't shed without them. An eaten shell is a meal, and gives its minerals back. A shell in the cabinet gives back nothing."
      </Topic>
      <Topic title="Add it for me">
        "While this switch is on, cuttlebones from your stock are added whenever the crayfish want more minerals than the water has, until there's enough or none is left. It's off when you start a tank."
      </Topic>
      <Topic title="The next minute">
        "The timeline shows what will really happen in the next {seconds(timeline.minute)} if you do nothing more. A bar spans each soft spell, solid in a cave and striped in the open, and a cross marks a lost claw. It follows every move that you make, even while paused."
      </Topic>
      <Topic title="What if?">
        "Press it to see the minute after one meal given now, with the real bars as outlines. Looking changes nothing. Give the meal from there, or press again to go back. A card warns you if a meal would cost a claw to someone who'd otherwise lose none that minute."
      </Topic>
    </dl>
    <shortcuts.Sheet commands={keys.commands}/>
    <footer>
      <button class="primary" on.click={session.close_sheet()}>"Back to the tank"</button>
    </footer>
  </dialog.Dialog>
}

view Topic(title: Str, children: view()) {
  <dt>{title}</dt>
  <dd>children()</dd>
}
