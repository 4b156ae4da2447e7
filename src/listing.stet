// Lists one player's results, and says of each whether it counts toward their total.
import ./standings { Count }
import ./store { Result }

pub table Status | label: Str {
  struck_out     | "struck out"
  expired        | "expired"
  withheld       | "withheld"
  counted        | "counted"
  spare          | "spare"
}

pub data Listed { id: Text, score: Int, day: Int, status: Status }

pub fn of(take own: List<Result>, is_banned: Bool, best: Count) -> List<Listed> {
  own.sort_with(is_listed_before)
  marked(own, is_banned, best)
}

fn is_listed_before(a: Result, b: Result) -> Bool {
  if a.submission.score != b.submission.score { return a.submission.score > b.submission.score }
  if a.day != b.day { return a.day > b.day }
  a.submission.id < b.submission.id
}

fn marked(ordered: [Result], is_banned: Bool, best: Count) -> List<Listed> {
  var listed = List<Listed>(), counted = 0
  for each in ordered {
    status = status_of(each.is_struck_out, each.is_expired, is_banned, counted < best)
    if status is :counted { counted += 1 }
    listed.push(Listed {
      id: each.submission.id,
      score: each.submission.score,
      day: each.day,
      status,
    })
  }

  listed
}

table status_of(is_struck_out: Bool, is_expired: Bool, is_banned: Bool, has_room: Bool) -> Status {
  true | _    | _    | _    => :struck_out
  _    | true | _    | _    => :expired
  _    | _    | true | _    => :withheld
  _    | _    | _    | true => :counted
  _    | _    | _    | _    => :spare
}
