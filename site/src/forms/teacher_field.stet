// Picks one of the book's teachers, or none.
import ../rules/teachers { TeacherId }
import ../store

pub view TeacherField(edit teacher: TeacherId?) {
  <label>
    "Teacher"
    <select value={edit @teacher}>
      <option value="">"None"</option>
      for choice in store.teachers { <option value="{Int(choice.id)}">{choice.name}</option> }
    </select>
  </label>
}
