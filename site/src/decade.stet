import ./sign { Room }

pub table Decade | label: Str {
  fifties        | "1950s"
  sixties        | "1960s"
  seventies      | "1970s"
  eighties       | "1980s"
  nineties       | "1990s"
}

pub fn decade_of(room: Room) -> Decade { Decade.all[room] }
