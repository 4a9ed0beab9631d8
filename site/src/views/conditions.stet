// The terms on which a question is asked: which clue it gives, and whether it's part of a drill.
import icons { Icon }
import ../learn/card { Clue }
import ../learn/drill { Drill, round_count }
import ../learn/question { Question }
import ../state/practice

pub view ClueBadges(given: Clue, lean: Clue?) {
  <ul class="chips clues">
    <li class="clue {given.name}"><Icon name={icons.eye}/>"Clue: {given.name}"</li>
    if lean is some(clue) {
      <li class="clue"><Icon name={icons.eye_off}/>"Taken away: {clue.name}"</li>
    }
  </ul>
}

pub view DrillBanner(drill: Drill, question: Question) {
  <div class="drill-banner">
    <p>
      <b>"Drilling a {drill.kind.name}"</b>
      <span>
        "Round {drill.round + 1} of {round_count}. "
        if question.is_practice { "Just practice." } else { "This one counts." }
      </span>
    </p>
    <button class="small ghost" on.click={practice.leave_drill()}>"Leave"</button>
  </div>
}
