// The buttons at the top of a case.
import calls
import ../../share/figures { dollars }
import ../../src/cases { CaseFile }
import ../../src/requests
import ./forms { Buttons, Modal }

pub view CaseActions(file: CaseFile, on.revise) {
  live decision = calls.deciding_on(file.stamp)
  var is_withdrawing = false

  <div class="row">
    if file.status is :requested | :booked | :back {
      <button class="ghost" on.click={@is_withdrawing = true}>"Withdraw"</button>
    }
    if file.status is :requested { <button on.click={on.revise()}>"Change request"</button> }
  </div>
  if @is_withdrawing {
    <Modal title="Withdraw this case?" on.close={@is_withdrawing = false}>
      <form
        on.submit={
          await Server.requests.drop(@decision.seen, form)
          @is_withdrawing = false
        }
      >
        <p>
          "It will be closed with no finding."
          if file.on_hold > 0 { " The {dollars(file.on_hold)} on hold will have to be paid." }
        </p>
        <div><label>"Reason" <textarea name="reason" required></textarea></label></div>
        <Buttons label="Withdraw the case" on.cancel={@is_withdrawing = false}/>
      </form>
    </Modal>
  }
}
