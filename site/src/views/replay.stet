// Steps back through the rounds, so that a maker can see how the plan came about.
import icons { Icon }
import ../rules/plan { Plan }
import ../state/creamery
import ../words/phrases { in_minutes }

const time_per_round = 1.4s

// This is none while the finished plan is shown, and 0 before the first round.
var round: Int? = none

pub live schedule = creamery.current.after_round(@round else creamery.current.rounds.size)

action play() {
  restart if running

  last = creamery.current.rounds.size
  first = if @round is some(paused) and paused < last { paused } else { 0 }
  for number in first..=last {
    @round = number
    await sleep(time_per_round)
  }

  @round = none
}

fn go_to(number: Int?) {
  play.stop()
  @round = number
}

task show_each_new_plan {
  restart on creamery.current.week

  go_to(none)
}

fn caption(plan: Plan, number: Int) -> Text {
  played =
    plan.rounds.get(number - 1) else return "Before round 1, only pinned batches have a place."
  (winner, used) = (played.winner, played.used[played.winner.maker].total())
  "Round {number}: of those with a batch that fits, {plan.week.makers[winner.maker].name} has used "
    + "least, {in_minutes(used)}, and gets {winner.batch.flavor.name}."
}

pub view Replay() {
  last = creamery.current.rounds.size
  shown = @round else last

  <div class="replay">
    <button on.click={if play.running { play.stop() } else { play() }}>
      if play.running {
        <Icon name={icons.pause}/>"Pause"
      } else {
        <Icon name={icons.play}/>"Watch the rounds"
      }
    </button>
    <input
      type="range"
      aria-label="Round"
      min="0"
      max={last}
      value={shown}
      on.input={go_to(value)}
    />
    <p role="status">
      if @round is some(number) {
        {caption(creamery.current, number)}
      } else {
        "Time was awarded in {last.with_noun("round", "rounds")}, always to the maker who had used least."
      }
    </p>
    if @round is not none {
      <button class="link" on.click={go_to(none)}>"Skip to the end"</button>
    }
  </div>
}
