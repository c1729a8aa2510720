// The reading rounds, and the screen where a clerk moves one of their days.
import calls
import router
import time { Date }
import ../../share/days
import ../../share/frame { Frame }
import ../../src/account
import ../../src/desk
import ../../src/rounds { ReadingDay }
import ./forms { Buttons, Modal }
import ./layout { Field, Shell }
import ./problem_card { ProblemCard }
import ./timeline { Lane, ReadingMark, Timeline }

view RoundsScreen() at "/rounds" in Shell {
  live me = await Server.account.me()
  live schedules = await Server.rounds.list()
  live frame = Frame.of_weeks(days.plus(@me.today, -14), 18, @me.today)
  var is_adding = false

  <title>"Rounds"</title>
  <header>
    <hgroup><h1>"Rounds"</h1><p>"The official reading days. Open a round to move one."</p></hgroup>
    <button on.click={@is_adding = true}>"Add round"</button>
  </header>
  if @is_adding { <NewRoundDialog on.close={@is_adding = false}/> }
  if @schedules.is_empty() {
    <p class="empty">"There are no rounds yet."</p>
  } else {
    <Timeline frame={@frame} class="no-notes" aria-label="Reading days">
      for round in @schedules {
        <Lane frame={@frame}>
          view heading() {
            <a class="name" href="/rounds/{round.number}">{round.name}</a>
          }
          for day in round.readings key day { <ReadingMark frame={@frame} day={day}/> }
        </Lane>
      }
    </Timeline>
  }
}

view NewRoundDialog(on.close) {
  <Modal title="Add a round" on.close={on.close()}>
    <form
      on.submit={
        number = await Server.rounds.add(form)
        router.push("/rounds/{number}")
      }
    >
      <Field label="Name" name="name" required/>
      <Field label="Next reading day" name="day" type="date" required/>
      <p class="muted">
        "It gets a reading each month for a year. You can move any of them, and add more."
      </p>
      <Buttons label="Add the round" on.cancel={on.close()}/>
    </form>
  </Modal>
}

view RoundScreen(number: Int) at "/rounds/{number}" in Shell {
  live me = await Server.account.me()
  live round = await Server.rounds.upcoming(number)
  live problems = await Server.desk.problems()
  var chosen_index: Int? = none
  live chosen = @round.readings.first_where(it => it.index == @chosen_index)

  <title>{@round.name}</title>
  <hgroup><h1>"{@round.name} round"</h1><p>"Choose a reading day to move it."</p></hgroup>
  <div class="reading-days">
    for reading in @round.readings key reading.index {
      <button
        class="plain"
        aria-pressed={reading.index == @chosen_index}
        aria-label="Move {days.long(reading.day)}"
        on.click={@chosen_index = reading.index}
      >
        {days.short(reading.day)}<small>"{reading.day.year}"</small>
      </button>
    }
  </div>
  if @chosen is some(reading) {
    <MoveSection
      key={reading.index}
      reading={reading}
      today={@me.today}
      on.close={@chosen_index = none}
    />
  } else {
    here = @problems.filter(it => it.round == number)
    <section>
      <h2>"Loans that need attention"</h2>
      if here.is_empty() {
        <p class="muted">"Every loan on this round covers its readings."</p>
      }
      for problem in here key problem.stamp.id {
        <ProblemCard problem={problem} today={@me.today}/>
      }
    </section>
    <section>
      <h2>"Further ahead"</h2>
      <form
        class="inline"
        on.submit={
          await Server.rounds.add_reading(number, form)
          form.reset()
        }
      >
        <Field label="A reading day after the last one" name="day" type="date" required/>
        <button>"Add reading day"</button>
      </form>
    </section>
  }
}

view MoveSection(reading: ReadingDay, today: Date, on.close) {
  live decision = calls.deciding_on(reading)
  var typed = ""

  <section>
    <h2>"Move the reading of {days.short(reading.day)}"</h2>
    <form
      class="inline"
      on.submit={
        await Server.rounds.move_reading(@decision.seen, form)
        await on.close()
      }
    >
      <div>
        <label>
          "New day" <input name="day" type="date" required autofocus on.input={@typed = value}/>
        </label>
      </div>
      <button class="primary">"Move the reading"</button>
      <button type="button" on.click={on.close()}>"Cancel"</button>
    </form>
    if Date.parse(@typed) is some(day) {
      <MovePreview reading={reading} day={day} today={today}/>
    }
  </section>
}

view MovePreview(reading: ReadingDay, day: Date, today: Date) {
  live preview = Server.desk.preview_move(reading, day)

  match @preview {
    none => {}
    some(:refused(reason)) => <p class="lead warning" role="status">{reason}</p>
    some(:possible(loan_count, uncovered)) => {
      <p class="lead" role="status">
        if loan_count == 0 {
          "No loan depends on this reading."
        } else {
          "{uncovered.size} of {loan_count.with_noun("loan", "loans")} would no longer cover it."
        }
      </p>
      for problem in uncovered key problem.stamp.id {
        <ProblemCard problem={problem} today={today} is_preview={true}/>
      }
    }
  }
}
