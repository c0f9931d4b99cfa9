// Financial years.

// A year has four digits. One that began in 9999 could end after the last date that there is.
pub type Year = Int where 1000 <= it <= 9998
