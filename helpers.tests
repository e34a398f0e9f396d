import time { Date }

pub fn march(day: Int) -> Date { Date.of(2026, 3, day) else panic("March has 31 days") }
