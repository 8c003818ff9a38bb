// The tables.
import server/db
import server/db_group
import server/db_rules
import server/idempotency_sql
import server/jobs_sql
import server/members_sql
import server/session_sql

pub type Migrations {}

// At startup the server runs any of these that it hasn't run before. To change a table, add a step
// at the end, and never edit one that has run. End it with `block_rollback`, or a build that lacks
// it would still start, and break the rules that came with it.
pub Migrations is db.Schema {
  steps = [
    db.app_id("504f9f62ed3e5f17"),
    members_sql.create_table,
    session_sql.create_table,
    idempotency_sql.create_table,
    jobs_sql.create_calls_table,
    members_sql.create_reset_table,
    db.step("create_series", "create table series (id bigserial primary key, title text not null)"),
    db_group.create_table,
    db.step(
      "create_box",
      """
        create table box (
          id bigserial primary key,
          series_id bigint not null references series,
          position bigint not null,
          label text not null,
          status text not null,
          claimant text references st_member,
          unique (series_id, id),
          unique (series_id, label),
          unique (series_id, position) deferrable initially deferred,
          check ((status = 'claimed') = (claimant is not null)))
        """,
    ),
    // "C" sorts a suffix by its bytes, as numbers.stet does. Other collations skip a hyphen.
    db.step(
      "create_folder",
      """
        create table folder (
          id bigserial primary key,
          series_id bigint not null,
          box_id bigint not null,
          whole bigint not null,
          suffix text collate "C" not null,
          foreign key (series_id, box_id) references box (series_id, id),
          constraint number_used_once unique (series_id, whole, suffix) deferrable initially deferred);
        create index folder_by_box on folder (box_id);
        create table description (
          folder_id bigint primary key references folder on delete cascade,
          title text not null,
          date_from text,
          date_to text,
          notes text not null,
          check ((date_from is null) = (date_to is null)))
        """,
    ),
    // The Shelf is proved to keep these rules. They're here for the code that turns it into rows,
    // and for anyone who edits the tables by hand.
    db_rules.on_update(
      "published_box_is_final",
      "box",
      "old.status <> 'published' or (new.status = 'published' and new.label = old.label)",
    ),
    db_rules.on_update(
      "published_number_is_final",
      "folder",
      """
        not exists (select 1 from box where id = old.box_id and status = 'published')
        or (new.box_id = old.box_id and new.whole = old.whole and new.suffix = old.suffix)
        """,
    ),
    db_rules.on_delete(
      "published_folder_stays",
      "folder",
      "not exists (select 1 from box where id = old.box_id and status = 'published')",
    ),
    db_rules.on_insert(
      "late_folder_has_suffix",
      "folder",
      "new.suffix <> '' or not exists (select 1 from box where id = new.box_id and status = 'published')",
    ),
    db_rules.on_update(
      "moved_folder_has_suffix",
      "folder",
      """
        new.box_id = old.box_id or new.suffix <> ''
        or not exists (select 1 from box where id = new.box_id and status = 'published')
        """,
    ),
    db.step(
      "add_set_aside",
      """
        alter table box
          add column set_aside bigint not null default 0,
          add column spare bigint not null default 0,
          add check (0 <= spare and spare <= set_aside and set_aside <= 1000),
          add check (status <> 'published' or set_aside = 0)
        """,
    ).block_rollback(),
    db.step("add_handed_in_by", "alter table box add column handed_in_by text references st_member")
      .block_rollback(),
  ]
}
