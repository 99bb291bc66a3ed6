// The tables. Every statement in the program is checked against them.
import server/db
import server/db_rules
import server/idempotency_sql

pub type Migrations {}

// At startup the server runs any of these that it hasn't run before. To change a table, add a step
// at the end, and never edit one that has run.
pub Migrations is db.Schema {
  steps = [
    // Another app has another id, so neither starts on the other's database.
    db.app_id("9aa8b46e6504c28c"),
    idempotency_sql.create_table,
    db.step(
      "create_account",
      """
        create table account (
          id bigserial primary key,
          name text not null,
          role text not null,
          token_hash bytea unique);
        insert into account (name, role) values ('admin', 'staff')
        """,
    ),
    db.step(
      "create_itinerary",
      """
        create table itinerary (
          id bigserial primary key,
          planner_id bigint not null references account,
          couple text not null,
          currency text not null,
          price bigint not null,
          fee bigint not null,
          constraint fee_within_price check (fee between 0 and price));
        create index itinerary_by_planner on itinerary (planner_id, id)
        """,
    ),
    db.step(
      "create_line",
      """
        create table line (
          itinerary_id bigint not null references itinerary,
          position bigint not null,
          supplier text not null,
          service text not null,
          starts_on date not null,
          ends_on date not null check (ends_on > starts_on),
          guests bigint not null check (guests > 0),
          primary key (itinerary_id, position))
        """,
    ),
    db.step(
      "create_booking",
      """
        create table booking (
          itinerary_id bigint not null references itinerary,
          number bigint not null,
          reference text not null,
          supplier text not null,
          service text not null,
          starts_on date not null,
          ends_on date not null check (ends_on > starts_on),
          guests bigint not null check (guests > 0),
          terms jsonb not null,
          primary key (itinerary_id, number))
        """,
    ),
    db.step(
      "create_payment",
      """
        create table payment (
          id bigserial primary key,
          itinerary_id bigint not null references itinerary,
          reference text not null,
          amount bigint not null check (amount <> 0),
          recorded_at timestamptz not null default now(),
          constraint paid_once unique (itinerary_id, reference))
        """,
    ),
    db.step(
      "add_schedule",
      """
        alter table itinerary
          add notice_days bigint not null default 7 check (notice_days > 0),
          add scheduled_on date not null default current_date
        """,
    ),
    db.step(
      "add_release",
      """
        alter table booking
          add released_on date,
          add release_charge bigint check (release_charge >= 0),
          add constraint release_is_whole check ((released_on is null) = (release_charge is null))
        """,
    ),
    db.step("add_cancellation", "alter table itinerary add canceled_on date"),
    // The rules are proved to keep these, but the code that saves their answer isn't. An itinerary
    // that broke one could never be loaded again, so the database refuses to commit it.
    db_rules.always(
      "price_covers_costs",
      "itinerary",
      """
        price >= fee + (
          select coalesce(sum(coalesce(release_charge, (terms ->> 'cost')::bigint)), 0)
          from booking where itinerary_id = itinerary.id)
        """,
    ),
    db_rules.always(
      "balance_in_range",
      "itinerary",
      """
        (select coalesce(sum(amount), 0) from payment where itinerary_id = itinerary.id)
          between 0 and 1000000000000
        """,
    ),
    // The admin signs in by ADMIN_TOKEN. A stored token would go on working once that had changed.
    db.step(
      "admin_has_no_stored_token",
      """
        update account set token_hash = null where id = 1;
        alter table account
          add constraint admin_has_no_stored_token check (id <> 1 or token_hash is null)
        """,
    ),
    // An itinerary that has none shows the schedule that it did before this column.
    db.step("add_fallen_due", "alter table itinerary add fallen_due jsonb not null default '[]'"),
    // An itinerary that broke this couldn't be loaded either. An older build, which leaves the
    // column alone, would break it by cutting the price.
    db_rules.always(
      "fallen_due_fits",
      "itinerary",
      """
        (select coalesce(sum((due ->> 'amount')::bigint), 0) <= itinerary.price
          and coalesce(max((due ->> 'due_on')::date) < itinerary.scheduled_on, true)
          from jsonb_array_elements(itinerary.fallen_due) due)
        """,
    ),
    // An older build would forget what amendments have lost, and offer it as a refund.
    db.step("add_amendments", "alter table booking add amendments jsonb not null default '[]'")
      .block_rollback(),
    // This is price_covers_costs, with what amendments have lost.
    db_rules.always(
      "price_covers_amendments",
      "itinerary",
      """
        price >= fee + (
          select coalesce(sum(coalesce(release_charge, (terms ->> 'cost')::bigint) + (
            select coalesce(sum((amendment ->> 'charge')::bigint), 0)
            from jsonb_array_elements(booking.amendments) amendment)), 0)
          from booking where itinerary_id = itinerary.id)
        """,
    ),
    // An older build would rename a booking and forget the names that it had.
    db.step(
      "add_former_names",
      "alter table itinerary add former_names jsonb not null default '[]'",
    ).block_rollback(),
    // An older build can't load an itinerary whose money received is below zero.
    db_rules.always(
      "balance_within_limits",
      "itinerary",
      """
        (select coalesce(sum(amount), 0) between
            case when itinerary.canceled_on is null then 0
              else -least(coalesce(sum(greatest(amount, 0)), 0), 1000000000000) end
            and 1000000000000
          from payment where itinerary_id = itinerary.id)
        """,
    ).block_rollback(),
    db_rules.drop("balance_in_range"),
  ]
}
