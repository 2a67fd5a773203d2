// Where a marshal types a runner's bib, in place of finding the team's button.
import unicode

pub type Refusal = too_early | unreadable | no_team(bib: Int) | has_arrived(team: Text)

pub const field_id = "bib"

// This doesn't use Stet's own refusals, which leave the text for the next bib to be added to, and
// push the teams' buttons down.
pub view BibForm(is_open: Bool, refusal: Refusal?, on.enter: Text) {
  var typed = ""

  fn enter() { on.enter(replace(edit @typed, "")) }

  <form class="by-bib" on.submit={enter()}>
    <h3>"Tap a team as its runner arrives"</h3>
    <input
      id={field_id}
      name="bib"
      aria-label="Bib"
      placeholder="Bib"
      inputmode="numeric"
      autocomplete="off"
      value={edit @typed}
      // A browser won't send a form whose button is off.
      on.keydown.enter={if not is_open { enter() }}
    />
    <button disabled={not is_open}>"Arrived"</button>
    <div role="alert">
      if refusal is some(why) { <small class="field-error"><Reason why={why}/></small> }
    </div>
  </form>
}

view Reason(why: Refusal) {
  match why {
    :too_early => "The race hasn't started."
    :unreadable => "Enter the number on the bib."
    :no_team(bib) => "No team has bib {bib}."
    :has_arrived(team) => {
      <span class="name">{team}</span>
      " has already arrived."
    }
  }
}

// A phone's keypad may have its own language's digits.
pub fn read_bib(typed: Str) -> Int? {
  var digits = ""
  for char in typed.trim().chars { digits.add("{try unicode.digit_value(char)}") }
  digits.to_int()
}

expect read_bib(each("12", " 012 ", "١٢")) == 12
expect read_bib(each("", "1.2", "1 2", "-1")) is none
