// Where editions are issued and looked back on.
import ../state/archive
import ../state/issuing

pub view Editions() {
  if archive.is_unreadable {
    <p class="alert warning" role="alert">
      "The editions saved in this browser can't be read. They're left as they are, so none can be added."
    </p>
  }
  <form on.submit={issuing.issue()}>
    <input
      aria-label="Note for the next edition"
      placeholder="Note for the next edition"
      value={issuing.note}
      readonly={issuing.issue.running}
      on.input={issuing.write_note(value)}
    />
    <button disabled={issuing.issue.running}>"Issue edition"</button>
  </form>
}
