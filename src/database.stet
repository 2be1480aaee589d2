// The tables.
import server/db
import server/idempotency_sql

pub type Migrations {}

// At startup the server runs any of these that it hasn't run before. To change a table, add a step
// at the end, and never edit one that has run.
pub Migrations is db.Schema {
  steps = [
    // Another app has another id, so neither starts on the other's database.
    db.app_id("42ebf29af14c96ab"),
    idempotency_sql.create_table,
    db.step(
      "create_account",
      """
        create table account (
          id bigserial primary key,
          name text not null,
          role text not null check (role in ('designer', 'fitter', 'supervisor')),
          token_hash bytea unique)
        """,
    ),
    db.step(
      "create_production_and_actor",
      """
        create table production (id bigserial primary key, name text not null);
        create table actor (id bigserial primary key, name text not null)
        """,
    ),
    db.step(
      "create_scene",
      """
        create table scene (
          id bigserial primary key,
          production_id bigint not null references production,
          name text not null,
          starts integer not null,
          ends integer not null,
          check (0 <= starts and starts < ends));
        create index scene_in_order on scene (production_id, starts, id)
        """,
    ),
    db.step(
      "create_garment",
      """
        create table garment (
          id bigserial primary key,
          production_id bigint not null references production,
          name text not null,
          take_off_seconds integer not null check (take_off_seconds >= 0),
          put_on_seconds integer not null check (put_on_seconds >= 0),
          unique (production_id, id))
        """,
    ),
    // An assignment has a copy of its scene's times, which the foreign key keeps up to date, so
    // that the database itself can refuse a garment that's worn twice at once. It compares garments
    // as ranges because `=` would need an extension. It waits for the commit, so that an edit can
    // pass through a bad state, and so that the server can explain the refusal first.
    db.step(
      "create_assignment",
      """
        alter table scene add unique (id, production_id, starts, ends);
        create table assignment (
          production_id bigint not null,
          scene_id bigint not null,
          actor_id bigint not null references actor,
          garment_id bigint not null,
          starts integer not null,
          ends integer not null,
          primary key (scene_id, actor_id, garment_id),
          foreign key (scene_id, production_id, starts, ends)
            references scene (id, production_id, starts, ends) on update cascade on delete cascade,
          foreign key (production_id, garment_id)
            references garment (production_id, id) on delete cascade,
          constraint worn_once_at_a_time exclude using gist (
            int8range(garment_id, garment_id, '[]') with &&, int4range(starts, ends) with &&
          ) deferrable initially deferred);
        create index assignment_by_garment on assignment (production_id, garment_id)
        """,
    ),
    db.step(
      "create_actor_fitter",
      """
        create table actor_fitter (
          actor_id bigint not null references actor,
          fitter_id bigint not null references account,
          position integer not null,
          primary key (actor_id, fitter_id),
          unique (actor_id, position));
        create index actor_by_fitter on actor_fitter (fitter_id, actor_id)
        """,
    ),
    db.step(
      "create_measurement",
      """
        create table measurement (
          actor_id bigint not null references actor,
          name text not null,
          millimeters integer not null,
          taken_by bigint not null references account,
          taken_at timestamptz not null,
          primary key (actor_id, name))
        """,
    ),
    // A note outlasts its garment. Refusing to cut the garment would tell a designer of the note.
    db.step(
      "create_fitting_note",
      """
        create table fitting_note (
          id bigserial primary key,
          actor_id bigint not null references actor,
          garment_id bigint references garment on delete set null,
          text text not null,
          written_by bigint not null references account,
          written_at timestamptz not null);
        create index fitting_note_by_actor on fitting_note (actor_id, id);
        create index fitting_note_by_garment on fitting_note (garment_id)
        """,
    ),
    // Ids from one sequence would tell a fitter how many notes other actors have. The notes that
    // exist keep theirs. An older build can't add a note after this, since it gives no id.
    db.step(
      "number_notes_by_actor",
      """
        alter table fitting_note
          alter id drop default, drop constraint fitting_note_pkey, add primary key (actor_id, id);
        drop sequence fitting_note_id_seq;
        drop index fitting_note_by_actor;
        create table note_counter (
          actor_id bigint primary key references actor,
          last_id bigint not null);
        insert into note_counter select actor_id, max(id) from fitting_note group by actor_id
        """,
    ).block_rollback(),
    // Like an assignment, a cue has a copy of its scene's times. An older build would ignore cues,
    // and so let an edit take away an actor's time on stage.
    db.step(
      "create_cue",
      """
        create table cue (
          production_id bigint not null,
          scene_id bigint not null,
          actor_id bigint not null references actor,
          starts integer not null,
          ends integer not null,
          enters_late_seconds integer not null check (enters_late_seconds >= 0),
          exits_early_seconds integer not null check (exits_early_seconds >= 0),
          primary key (production_id, scene_id, actor_id),
          foreign key (scene_id, production_id, starts, ends)
            references scene (id, production_id, starts, ends) on update cascade on delete cascade)
        """,
    ).block_rollback(),
    // An assignment has a copy of its cue too, so that the constraint goes by the actor's own
    // times. `greatest` lets an edit that leaves no time on stage get as far as the server's
    // refusal.
    db.step(
      "wear_from_entrance_to_exit",
      """
        alter table assignment
          add enters_late_seconds integer not null default 0,
          add exits_early_seconds integer not null default 0,
          drop constraint worn_once_at_a_time,
          add constraint worn_once_at_a_time exclude using gist (
            int8range(garment_id, garment_id, '[]') with &&,
            int4range(
              starts + enters_late_seconds,
              greatest(starts + enters_late_seconds, ends - exits_early_seconds)) with &&
          ) deferrable initially deferred
        """,
    ).block_rollback(),
    // It isn't unique, since an older build may have saved one measurement under several spellings.
    db.step(
      "index_measurement_by_name",
      """
        create index concurrently if not exists measurement_by_name
        on measurement (actor_id, lower(btrim(name) collate "C"))
        """,
    ),
    // `caller` is an account's id, or "admin".
    db.step(
      "create_refused_key",
      """
        create table refused_key (
          caller text not null,
          key_hash bytea not null,
          refused_at timestamptz not null,
          primary key (caller, key_hash));
        create index refused_key_by_age on refused_key (caller, refused_at)
        """,
    ),
  ]
}
