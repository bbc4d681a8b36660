// Shows what each of a list's columns is read as, and lets the reader choose.
import ./columns { Heading, Role }
import ./desk
import ./entries { Source }
import ./sheet

pub view ColumnChoices(list: Source, title: Str, text: Str, heading: Heading) {
  live misfits = sheet.misfits(text, heading)

  <div class="choices" role="group" aria-label="{title} columns">
    <small class="caption muted">"Read each column as:"</small>
    for at, column in heading.columns key at {
      name = if column.name.is_blank() { "Column {at + 1}" } else { column.name }
      <label class.ignored={column.role is :ignore}>
        <span class="name" title={name}>{name}</span>
        <select
          aria-label="{name} column: {title}"
          value={column.role}
          on.change={desk.choose(list, at, value)}
        >
          for role in Role.all { <option value={role.name}>{role.caption}</option> }
        </select>
      </label>
    }
  </div>
  if not heading.columns.any(column => column.role is :isbn) {
    <p class="caution warning">"No column is ISBN. Choose the one that has the book numbers."</p>
  }
  if @misfits.first() is some(first) {
    <p class="caution warning">
      if @misfits.size == 1 {
        "1 line doesn't fit the heading, so these choices don't apply to it. It's line {first}."
      } else {
        "{@misfits.size.with_commas()} lines don't fit the heading, so these choices don't apply to them. The first is line {first}."
      }
    </p>
  }
}
