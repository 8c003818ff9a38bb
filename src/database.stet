// The tables.
import server/db
import server/db_group
import server/idempotency_sql
import server/jobs_sql
import server/members_sql
import server/session_sql

pub type Migrations {}

// At startup the server runs any of these that it hasn't run before. To change a table, add a step
// at the end, and never edit one that has run.
pub Migrations is db.Schema {
  steps = [
    db.app_id("504f9f62ed3e5f17"),
    members_sql.create_table,
    session_sql.create_table,
    idempotency_sql.create_table,
    jobs_sql.create_calls_table,
    members_sql.create_reset_table,
    db.step("create_series", "create table series (id bigserial primary key, title text not null)"),
    db_group.create_table,
    db.step(
      "create_box",
      """
        create table box (
          id bigserial primary key,
          series_id bigint not null references series,
          position bigint not null,
          label text not null,
          status text not null,
          claimant text references st_member,
          unique (series_id, id),
          unique (series_id, label),
          unique (series_id, position) deferrable initially deferred,
          check ((status = 'claimed') = (claimant is not null)))
        """,
    ),
  ]
}
