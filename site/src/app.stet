import widgets/tooltips
import ./creamery
import ./views/ribbons { Legend, Ribbons }
import ./words/story { headline, standfirst }

view Page() {
  <div class="paper">
    <header class="masthead"><p class="nameplate">"Sharing the Batch Freezer"</p></header>
    <main>
      <hgroup class="story">
        <h1>{headline(creamery.current)}</h1>
        <p class="standfirst">{standfirst(creamery.current)}</p>
      </hgroup>
      <Legend/>
      <Ribbons week={creamery.current.week} schedule={creamery.current.schedule}/>
    </main>
    <tooltips.Tooltips/>
  </div>
}
