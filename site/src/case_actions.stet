// The buttons at the top of a case.
import calls
import widgets/dialog
import ../../share/figures { dollars }
import ../../src/bookings
import ../../src/cases { CaseFile }
import ../../src/requests
import ./forms { Buttons, Modal }

pub view CaseActions(file: CaseFile, may_book: Bool, on.revise) {
  live decision = calls.deciding_on(file.stamp)
  var is_withdrawing = false

  fn cancel_booking() {
    detail: Text = "The meter is freed, the hold is released, and the case goes back to waiting."
    if await dialog.confirm(
      "Cancel this booking?",
      detail: detail,
      accept: "Cancel the booking",
      decline: "Keep it",
      is_destructive: true,
    ) {
      await Server.bookings.cancel(@decision.seen)
    }
  }

  <div class="row">
    if file.status is :requested | :booked | :back {
      <button class="ghost" on.click={@is_withdrawing = true}>"Withdraw"</button>
    }
    if file.status is :requested { <button on.click={on.revise()}>"Change request"</button> }
    if may_book {
      booking: Href = "/cases/{file.stamp.id}/book"
      if file.status is :booked {
        <button class="ghost" on.click={await cancel_booking()}>"Cancel booking"</button>
      }
      match file.status {
        :requested => <a class="button primary" href={booking}>"Book a meter"</a>
        :booked | :out => <a class="button" href={booking}>"Change booking"</a>
        :back => <a class="button" href={booking}>"Lend again"</a>
        :settled | :dropped => {}
      }
    }
  </div>
  if @is_withdrawing {
    <Modal title="Withdraw this case?" on.close={@is_withdrawing = false}>
      <form
        on.submit={
          await Server.requests.drop(@decision.seen, form)
          @is_withdrawing = false
        }
      >
        <p>
          "It will be closed with no finding."
          if file.on_hold > 0 { " The {dollars(file.on_hold)} on hold will have to be paid." }
        </p>
        <div><label>"Reason" <textarea name="reason" required></textarea></label></div>
        <Buttons label="Withdraw the case" on.cancel={@is_withdrawing = false}/>
      </form>
    </Modal>
  }
}
