// Helpers that write to a scene's database directly, past the server's routes.
import sql
import server/db
import server/test_db

// Sends the statements in one transaction, at read committed as psql would.
pub fn commit(statements: [sql.Statement]) {
  with db.Pool = db.new_pool(), db.Db = test_db.of_scene() {
    db.read_committed(tx => for statement in statements { tx.execute(statement) })
  }
}

const not_in_a_name = ascii_set_where(c => c is not 'a'..='z' | '0'..='9' | '_')

// Expects the statements to be refused by the rule or the constraint with just this name. Part of a
// name won't do, since a rule's name often begins with that of the one that it replaced.
pub fn expect_refusal(rule: Str, statements: [sql.Statement]) {
  commit(statements) catch e {
    expect e.operator_message().split_in(not_in_a_name).has(rule)
    return
  }

  panic("{rule} allowed the write")
}
