// The tables.
import server/db
import server/db_group
import server/db_rules
import server/idempotency_sql
import server/jobs_sql
import server/members_sql
import server/owned
import server/session_sql
import ./invitations

pub type Migrations {}

// At startup the server runs any of these that it hasn't run before. To change a table, add a step
// at the end, and never edit one that has run.
pub Migrations is db.Schema {
  steps = [
    db.app_id("9553034964271c57"),
    idempotency_sql.create_table,
    members_sql.create_table,
    session_sql.create_table,
    owned.create_memberships_table,
    db.step(
      "create_cruise",
      """
        create table cruise (
          id text primary key,
          name text not null,
          spacing_dm bigint not null,
          margin_dm bigint not null)
        """,
    ),
    jobs_sql.create_calls_table,
    members_sql.create_reset_table,
    db_group.create_table,
    db.step(
      "create_casts",
      """
        create table ctd_cast (
          id bigserial primary key,
          cruise_id text not null references cruise,
          name text not null,
          bottom_dm bigint not null,
          margin_dm bigint not null,
          spacing_dm bigint not null,
          bottles bigint not null,
          firings_dm jsonb not null,
          unique (cruise_id, id));
        create table depth_request (
          id bigserial primary key,
          cruise_id text not null,
          cast_id bigint not null,
          author_id text not null,
          lab text not null,
          depth_dm bigint not null,
          tolerance_dm bigint not null,
          is_covered boolean not null,
          foreign key (cruise_id, cast_id) references ctd_cast (cruise_id, id));
        create index request_by_cast on depth_request (cruise_id, cast_id, id)
        """,
    ),
    db.step(
      "create_invitation",
      """
        create table invitation (
          member_id text primary key references st_member on delete cascade,
          kept_until timestamptz not null);
        insert into invitation
        select member_id, max(expires_at) from st_reset_code group by member_id
        """,
    ),

    // The routes are proved to keep these. They also stop a migration or a statement typed by hand.
    db_rules.always(
      "firings_are_in_the_water",
      "ctd_cast",
      """
        not exists (select 1 from jsonb_array_elements_text(ctd_cast.firings_dm) firing (depth)
          where firing.depth is null
            or firing.depth::numeric not between 0 and ctd_cast.bottom_dm - ctd_cast.margin_dm)
        """,
    ),
    db_rules.always(
      "firings_are_whole_and_spaced",
      "ctd_cast",
      """
        not exists (select 1
          from jsonb_array_elements_text(ctd_cast.firings_dm) with ordinality firing (depth, place)
          where firing.depth::numeric % 1 <> 0
            or (ctd_cast.firings_dm ->> firing.place::int)::numeric - firing.depth::numeric
              < ctd_cast.spacing_dm)
        """,
    ),
    db_rules.always(
      "firings_have_bottles",
      "ctd_cast",
      "jsonb_array_length(firings_dm) <= bottles",
    ),
    db_rules.always(
      "marks_are_true",
      "depth_request",
      """
        is_covered = exists (select 1
          from ctd_cast, jsonb_array_elements_text(ctd_cast.firings_dm) firing (depth)
          where ctd_cast.cruise_id = depth_request.cruise_id and ctd_cast.id = depth_request.cast_id
            and abs(firing.depth::numeric - depth_request.depth_dm) <= depth_request.tolerance_dm)
        """,
    ),
    db.step("add_invitation_arrives_by", "alter table invitation add column arrives_by timestamptz")
      .ignorable(),

    // Before this, the sign of a confirmed mail was that it was kept as long as its newest code.
    // Such a mail left 30 days before `kept_until`, so it had arrived 27 days (648 hours) before.
    // An older build wouldn't keep the statuses true, so it mustn't start.
    db.step(
      "add_invitation_status",
      """
        alter table invitation add column is_confirmed boolean not null default false;
        delete from invitation where member_id in (select id from st_member where login <> 'invited');
        insert into invitation (member_id, kept_until)
        select id, coalesce((select max(expires_at) from st_reset_code where member_id = id), now())
        from st_member where login = 'invited'
        on conflict do nothing;
        update invitation
        set is_confirmed = true, arrives_by = coalesce(arrives_by, kept_until - interval '648 hours')
        where kept_until + interval '1 hour'
          > (select max(expires_at) from st_reset_code where member_id = invitation.member_id)
        """,
    ).block_rollback(),

    // An older build could be stopped while it replaced an invitation, and leave the last one's
    // time.
    db.step(
      "limit_unconfirmed_invitations",
      """
        update invitation set kept_until = least(kept_until, now() + interval '72 hours')
        where not is_confirmed
        """,
    ),
    db.step(
      "add_volumes",
      """
        alter table cruise add column bottle_ml bigint check (bottle_ml between 1 and 100000);
        alter table ctd_cast add column bottle_ml bigint check (bottle_ml between 1 and 100000);
        alter table depth_request
          add column volume_ml bigint not null default 0 check (volume_ml between 0 and 1000000)
        """,
    ),

    // An older build would move firings and leave the sources behind, so it mustn't start.
    db.step(
      "add_sources",
      """
        alter table depth_request add column source_dm bigint;
        update depth_request set source_dm = (select firing.depth::bigint
          from ctd_cast, jsonb_array_elements_text(ctd_cast.firings_dm) firing (depth)
          where ctd_cast.id = depth_request.cast_id
          order by abs(firing.depth::bigint - depth_request.depth_dm), firing.depth::bigint desc
          limit 1)
        where is_covered
        """,
    ).block_rollback(),
    db.step(
      "add_budgets",
      """
        alter table depth_request add column is_supplied boolean;
        alter table ctd_cast add column bottles_at jsonb not null default '[]';
        update ctd_cast set bottles_at = to_jsonb(array_fill(1, array[jsonb_array_length(firings_dm)]))
        """,
    ).block_rollback(),

    // The routes are proved to keep these too.
    db_rules.always(
      "closed_bottles_exist",
      "ctd_cast",
      """
        jsonb_array_length(bottles_at) = jsonb_array_length(firings_dm)
          and (select count(*) filter (where closed.bottles::bigint >= 1) = count(*)
              and coalesce(sum(closed.bottles::bigint), 0) <= ctd_cast.bottles
            from jsonb_array_elements_text(ctd_cast.bottles_at) closed (bottles))
        """,
    ),
    db_rules.always(
      "supplied_water_exists",
      "ctd_cast",
      """
        not exists (select 1
          from (select source_dm, sum(volume_ml) as ml,
              bool_and(abs(source_dm - depth_dm) <= tolerance_dm) as is_in_tolerance
            from depth_request
            where depth_request.cruise_id = ctd_cast.cruise_id and depth_request.cast_id = ctd_cast.id
              and is_supplied
            group by source_dm) drawn
          where not exists (select 1
            from jsonb_array_elements_text(ctd_cast.firings_dm) with ordinality firing (depth, place)
            where firing.depth::numeric = drawn.source_dm and drawn.is_in_tolerance
              and drawn.ml
                <= (ctd_cast.bottles_at ->> (firing.place::int - 1))::bigint * ctd_cast.bottle_ml))
        """,
    ),

    // An older build would change a locked cast, so it mustn't start.
    db.step("add_locks", "alter table ctd_cast add column is_locked boolean not null default false")
      .block_rollback(),

    // An older build would hand out an unsafe sheet, so it mustn't start.
    db.step(
      "add_unsafe_bottom",
      """
        alter table ctd_cast add column unsafe_bottom_dm bigint
          check (unsafe_bottom_dm is null or (is_locked and unsafe_bottom_dm between 0 and 120000))
        """,
    ).block_rollback(),
    db.clear_in_copies(invitations.end_restored),

    // An older build ended a restored database's codes without that.
    db.step(
      "end_restored_invitations",
      """
        update invitation
        set arrives_by = null, kept_until = case when is_confirmed then now() else kept_until end
        where member_id not in (select member_id from st_reset_code)
        """,
    ),
  ]
}
