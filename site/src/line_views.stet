// Shows entries from the history.
import avatar { Avatar }
import locale
import ../../src/differences { Difference }
import ../../src/lines { Line }

pub view Timeline(oldest_first: [Line]) {
  <ol class="timeline">
    for line in oldest_first.reversed() key line.stamp.number {
      <li>
        <Avatar name={line.stamp.author.name}/>
        <div>
          <p class="deed"><b>{line.stamp.author.name}</b> " {line.deed}"</p>
          <Particulars line={line}/>
          <small class="muted">{locale.date_time(line.stamp.at)}</small>
        </div>
      </li>
    }
  </ol>
}

// The values that an entry set, and its reason.
pub view Particulars(line: Line) {
  if not line.differences.is_empty() {
    <ul class="differences">
      for difference in line.differences { <li><Changed difference={difference}/></li> }
    </ul>
  }
  if not line.reason.is_empty() { <q>{line.reason}</q> }
}

view Changed(difference: Difference) {
  <span class="muted">"{difference.label} "</span>
  if difference.was is some(was) {
    <del>{or_blank(was)}</del>
    " → "
    <ins>{or_blank(difference.now)}</ins>
  } else {
    {difference.now}
  }
}

fn or_blank(value: Str) -> Text {
  if value.is_blank() { "(blank)" } else { value }
}
