// The small print, for settling arguments.
import ../rules/week { CleaningTimes }

pub view Method(times: CleaningTimes) {
  <section class="method">
    <h2 class="rubric">"How the time is shared"</h2>
    <div>
      <p>
        <b>"Cleaning. "</b>
        "A batch that lacks an allergen of the one before waits for a {times.wash}-minute wash, "
        "and each day’s work ends with one. A color gets a {times.rinse}-minute rinse unless the "
        "next is the same or darker. White and cream need none."
      </p>
      <p>
        <b>"Who pays. "</b>
        "A cleaning is split evenly among the batches whose traces the next batch can’t have. "
        "The closing wash is split among those frozen since the last wash that list an allergen. "
        "A batch that lists none pays nothing toward it, but still pays for a rinse that its color "
        "causes. If only such batches have run since the last wash, they share the closing wash, "
        "since there’s nobody else to charge. Odd minutes go to the earliest that pay."
      </p>
      <p>
        <b>"Makers’ hours. "</b>
        "A batch is frozen wholly within its maker’s hours, and its cleaning follows at once, even "
        "if they’ve left. Of the orders that keep everyone’s hours, a day gets the one with least "
        "cleaning, and then the earliest end. That cleaning is split as usual, whoever’s hours "
        "forced it. Waiting for a maker is charged to nobody, and never replaces a wash or a rinse."
      </p>
      <p>
        <b>"Rounds. "</b>
        "The maker who has been charged least gets their favorite batch that fits, and sits out "
        "if none does. A tie goes to whoever is listed first. The days are then rearranged to "
        "save cleaning, so charges can shift. Every arrangement is tried for the first ten "
        "batches. After those there are too many, so the search can miss a tight fit."
      </p>
      <p>
        <b>"Pins. "</b>
        "Pinning a batch to the day that it’s already on moves nothing. Nor does taking that pin "
        "out, unless the rounds have been played since. Any other change but a new name plays them "
        "afresh. Every pinned batch then gets its day first, and counts toward its maker’s share. "
        "A pin is refused if it wouldn’t fit around the makers’ hours."
      </p>
    </div>
  </section>
}
