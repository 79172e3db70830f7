// Says what a field allows when it refuses a number, in place of Stet's "This isn't valid."
import notices { Notices }

fn rule_for(label: Str) -> Str? {
  match label.words().list() {
    ["Stake"] => "Enter a whole number of dinars, 0 or more."
    [.., "amount"] => "Enter a whole number from 0 to 99,999."
    [.., "months"] => "Enter from 1 to 12 months."
    else => none
  }
}

// Stet draws the notices that this leaves out.
pub view Refusals() {
  <Notices>
    view show(notice) {
      // Outside a form, a notice names its field only at the start of its text.
      (label, _) = notice.text.cut(':')
      if notice.kind == :invalid and rule_for(label) is some(rule) {
        <span>"{label}: {rule}"</span>
        <notices.Buttons notice={notice}/>
      }
    }
  </Notices>
}
