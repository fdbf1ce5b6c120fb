// A small hospital that the tests share. Its day is the one on which scenario tests begin, at
// 09:00.
import time
import ./forwarding { Table }
import ./roster { Name, Period, Person, Role, Roster, Shift, Swap }

// Takes a time of day, such as "09:30".
pub fn at(clock: Str) -> Moment {
  time.parse("2027-03-01T{clock}:00Z") else panic("that isn't a time of day")
}

pub fn period(start: Str, end: Str) -> Period { Period { start: at(start), end: at(end) } }

pub fn shift(person: Str, start: Str, end: Str) -> Shift {
  Shift { person, start: at(start), end: at(end) }
}

pub fn swap_to(person: Str, start: Str, end: Str) -> Swap {
  Swap { id: "{person} at {start}", person, start: at(start), end: at(end) }
}

// Ann hands the porter's number to Bob at 12:00, and Dee is the pharmacist all day. Cy is on
// standby and can only be a porter. Eve is on standby too, but isn't qualified for anything.
pub fn hospital() -> Roster {
  all_day = period("08:00", "20:00")
  Roster {
    switchboard: "100",
    staff: [
      Person { name: "Ann", handset: "201" },
      Person { name: "Bob", handset: "202" },
      Person { name: "Cy", handset: "203", standby: [all_day] },
      Person { name: "Dee", handset: "204" },
      Person { name: "Eve", handset: "205", standby: [all_day] },
    ],
    roles: [
      Role {
        name: "Porter",
        number: "400",
        qualified: ["Ann", "Bob", "Cy", "Dee"],
        shifts: [shift("Ann", "08:00", "12:00"), shift("Bob", "12:00", "20:00")],
      },
      Role {
        name: "Pharmacist",
        number: "401",
        qualified: ["Dee", "Ann"],
        shifts: [shift("Dee", "08:00", "20:00")],
      },
    ],
  }
}

// Returns the last column of a row that `timeline` printed, which follows two times.
pub fn holder_in(row: Str) -> Text { row.split_text("Z  ").last() else "" }

pub fn all_day_role(name: Str, number: Str, person: Str, qualified: [Text]) -> Role {
  Role {
    name,
    number,
    qualified: qualified.map(other => Name(other)),
    shifts: [shift(person, "08:00", "20:00")],
  }
}

pub fn table_of(forwards: [(Text, Text)]) -> Table {
  Table { revision: 7, forwards: Map.of_pairs(forwards) }
}
