// The plan, told as a newspaper would.
import ../rules/plan { Plan }
import ../words/story { headline, standfirst }
import ./ledger { Ledger }
import ./left_out { LeftOutNotes }
import ./pin_effects { PinEffects }
import ./replay { Replay }
import ./ribbons { Legend, Ribbons }

pub view Graphic(plan: Plan, unpinned: Plan?) {
  <hgroup class="story">
    <h1>{headline(plan)}</h1>
    <p class="standfirst">{standfirst(plan)}</p>
  </hgroup>
  if not plan.schedule.slots().is_empty() {
    <div class="row">
      <Legend/>
      <p class="hint end screen-only">"Click a batch to pin it, or drag it onto a day."</p>
    </div>
    <Ribbons week={plan.week} schedule={replay.schedule}/>
  }
  if not plan.rounds.is_empty() { <Replay/> }
  if unpinned is some(other) { <PinEffects plan={plan} unpinned={other}/> }
  if not plan.week.requests().is_empty() {
    <div class="findings">
      <Ledger week={plan.week} schedule={replay.schedule}/>
      <LeftOutNotes plan={plan}/>
    </div>
  }
}
