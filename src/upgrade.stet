// Brings the rows that an earlier release saved up to date, as the server starts.
import server/rules
import ./state { database }

pub fn run() {
  database.change(rules.no_caller(), (db, _) => db.fill_in_contacts())
}
