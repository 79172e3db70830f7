// Says what a field allows when it refuses a number, in place of Stet's "This isn't valid."
import notices { Notices }
import ../words/number_fields { field_with_label }

// Stet draws the notices that this leaves out.
pub view Refusals() {
  <Notices>
    view show(notice) {
      // Outside a form, a notice names its field only at the start of its text.
      (label, _) = notice.text.cut(':')
      if notice.kind == :invalid and field_with_label(label) is some(field) {
        <span>"{label}: {field.rule()}"</span>
        <notices.Buttons notice={notice}/>
      }
    }
  </Notices>
}
