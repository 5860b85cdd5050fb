// The tables.
import server/db
import server/idempotency_sql
import server/jobs_sql
import server/members_sql
import server/owned
import server/session_sql

pub type Migrations {}

// At startup the server runs any of these that it hasn't run before. To change a table, add a step
// at the end, and never edit one that has run.
pub Migrations is db.Schema {
  steps = [
    db.app_id("9553034964271c57"),
    idempotency_sql.create_table,
    members_sql.create_table,
    session_sql.create_table,
    owned.create_memberships_table,
    db.step(
      "create_cruise",
      """
        create table cruise (
          id text primary key,
          name text not null,
          spacing_dm bigint not null,
          margin_dm bigint not null)
        """,
    ),
    jobs_sql.create_calls_table,
    members_sql.create_reset_table,
  ]
}
