// The migrations, which make the tables. This file is history: database_rules.stet has the rules
// that Postgres checks today.
import server/db
import server/db_rules
import server/idempotency_sql
import server/jobs_sql
import ./database_rules as rules
import ./dropped_rules as dropped

pub type Migrations {}

// At startup the server runs any of these that it hasn't run before. To change a table, add a
// release at the end, and never edit a step that has run.
pub Migrations is db.Schema { steps = Release.all.flat_map(release => release.steps()) }

// Each release that changed the database, oldest first, and named for what it added.
pub type Release =
  | first_desk
  | ids_in_lease
  | cures
  | reversals
  | mailing_days
  | notice_sums
  | payment_edits

pub table Release.steps(self) -> List<db.Step> {
  :first_desk    => first_desk
  :ids_in_lease  => ids_in_lease
  :cures         => cures
  :reversals     => reversals
  :mailing_days  => mailing_days
  :notice_sums   => notice_sums
  :payment_edits => payment_edits
}

// The desk as it was first built.
const first_desk: List<db.Step> = [
  db.app_id("6b8d66fe5da9c28e"),
  idempotency_sql.create_table,
  db.step(
    "create_account",
    """
      create table account (
        id bigserial primary key,
        name text not null,
        role text not null check (role in ('tenant', 'manager', 'owner')),
        token_hash bytea unique);
      insert into account (name, role) values ('Owner', 'owner')
      """,
  ),
  db.step(
    "add_tenant_address",
    """
      alter table account add address text not null default '',
        add constraint tenant_has_address check ((role = 'tenant') = (address <> ''))
      """,
  ),
  db.step(
    "create_unit",
    """
      create table unit (
        id bigserial primary key,
        label text not null unique,
        rent_cents bigint not null check (rent_cents > 0))
      """,
  ),
  db.step(
    "create_policy",
    """
      create table policy (
        id bigserial primary key,
        grace_days integer not null check (grace_days >= 0),
        payment_order text[] not null,
        set_at timestamptz not null default now());
      create table policy_step (
        policy_id bigint not null references policy,
        number integer not null check (number >= 1),
        kind text not null check (kind in ('notice', 'lockout', 'lien', 'sale')),
        name text not null,
        wait_days integer not null check (wait_days >= 0),
        primary key (policy_id, number))
      """,
  ),
  rules.policy_step_is_final,
  db.step(
    "create_lease",
    """
      create table lease (
        id bigserial primary key,
        unit_id bigint not null references unit,
        tenant_id bigint not null references account,
        rent_cents bigint not null check (rent_cents > 0),
        starts_on date not null,
        ended_on date);
      create unique index unit_is_rented_once on lease (unit_id) where ended_on is null;
      create index lease_by_unit on lease (unit_id, id);
      create index lease_by_tenant on lease (tenant_id, id)
      """,
  ),
  jobs_sql.create_calls_table,
  db.step(
    "create_charge",
    """
      alter table lease
        add months_charged integer not null default 0,
        add next_rent_at timestamptz;
      create index lease_by_next_rent on lease (next_rent_at, id) where next_rent_at is not null;
      create table charge (
        id bigserial primary key,
        lease_id bigint not null references lease,
        kind text not null,
        cents bigint not null check (cents > 0),
        unpaid_cents bigint not null check (unpaid_cents between 0 and cents),
        due_on date not null,
        memo text not null default '',
        rent_month integer check ((kind = 'rent') = (rent_month is not null)),
        unique (lease_id, id),
        constraint rent_is_charged_once unique (lease_id, rent_month));
      create index unpaid_charges on charge (lease_id) where unpaid_cents > 0
      """,
  ),
  db.step(
    "create_payment",
    """
      create table payment (
        id bigserial primary key,
        lease_id bigint not null references lease,
        cents bigint not null check (cents > 0),
        credit_cents bigint not null check (credit_cents between 0 and cents),
        received_on date not null,
        memo text not null,
        recorded_by bigint not null references account,
        unique (lease_id, id));
      create index payments_with_credit on payment (lease_id) where credit_cents > 0;
      create table allocation (
        id bigserial primary key,
        lease_id bigint not null,
        payment_id bigint not null,
        charge_id bigint not null,
        cents bigint not null check (cents > 0),
        foreign key (lease_id, payment_id) references payment (lease_id, id),
        foreign key (lease_id, charge_id) references charge (lease_id, id));
      create index allocation_by_payment on allocation (payment_id);
      create index allocation_by_charge on allocation (charge_id)
      """,
  ),
  dropped.payment_adds_up,
  dropped.charge_adds_up,
  rules.credit_is_used,
  db.step(
    "create_case",
    """
      create table arrears_case (
        id bigserial primary key,
        lease_id bigint not null references lease,
        policy_id bigint not null references policy,
        status text not null default 'open'
          check (status in ('open', 'paid', 'moved_out', 'sold')),
        closed_on date check ((status = 'open') = (closed_on is null)),
        unique (lease_id, id, policy_id));
      create unique index one_open_case on arrears_case (lease_id) where status = 'open';
      create table step_taken (
        id bigserial primary key,
        lease_id bigint not null,
        case_id bigint not null,
        policy_id bigint not null,
        number integer not null,
        taken_on date not null,
        balance_cents bigint not null check (balance_cents > 0),
        address text not null,
        taken_by bigint not null references account,
        constraint step_is_taken_once unique (case_id, number),
        foreign key (lease_id, case_id, policy_id)
          references arrears_case (lease_id, id, policy_id),
        foreign key (policy_id, number) references policy_step);
      create index step_by_lease on step_taken (lease_id, id)
      """,
  ),
  dropped.step_follows_its_wait,
  rules.step_needs_an_open_case,
  rules.open_case_needs_a_debt,
  dropped.closed_case_is_final,
  dropped.step_is_final,
  db.step(
    "add_refunds",
    """
      alter table payment
        add refunded_cents bigint not null default 0 check (refunded_cents >= 0),
        add refunded_on date,
        add refunded_by bigint references account
      """,
  ),
  db_rules.drop("payment_adds_up"),
  dropped.payment_adds_up_with_refund,
  db.step(
    "end_rent_with_lease",
    """
      alter table lease
        add constraint rent_ends_with_lease check (ended_on is null or next_rent_at is null)
      """,
  ),
]

// Each lease numbers its own rows, and Postgres checks more of the rules.
const ids_in_lease: List<db.Step> = [
  rules.case_begins_open,
  rules.paid_case_owes_nothing,
  rules.sold_case_has_its_sale,
  rules.sale_closes_its_case,
  rules.emptied_unit_ends_its_lease,
  rules.ended_lease_has_no_open_case,
  rules.ended_lease_is_final,
  rules.policy_steps_are_in_order,
  rules.policy_is_final,
  rules.policy_step_is_kept,
  rules.step_waits_for_grace,
  rules.step_is_kept,
  rules.rent_follows_its_lease,
  rules.no_month_is_skipped,
  rules.lease_follows_the_last,
  rules.charge_is_kept,
  rules.payment_is_kept,
  // A tenant sees these ids, and the gaps in a shared counter would count other tenants' fees,
  // payments and notices. So each lease has a billion ids of its own, all above the older ones.
  // Its lock keeps two changes from taking the same one.
  db.step(
    "create_set_id_in_lease",
    """
      create function set_id_in_lease() returns trigger language plpgsql as $$
      begin
        execute format(
          'select coalesce(max(id), $1) + 1 from %I where id between $1 and $1 + 999999999',
          tg_table_name)
        into new.id using new.lease_id * 1000000000;
        return new;
      end $$
      """,
  ),
  db.step(
    "number_charges_in_lease",
    "create trigger set_id before insert on charge for each row execute function set_id_in_lease()",
  ),
  db.step(
    "number_payments_in_lease",
    "create trigger set_id before insert on payment for each row execute function set_id_in_lease()",
  ),
  db.step(
    "number_cases_in_lease",
    "create trigger set_id before insert on arrears_case for each row execute function set_id_in_lease()",
  ),
  db.step(
    "number_steps_in_lease",
    "create trigger set_id before insert on step_taken for each row execute function set_id_in_lease()",
  ),
]

// A case can be cured, a token names who gave it, and labels are compared loosely.
const cures: List<db.Step> = [
  // Days can't say which of a payment and a step came first, so a payment names the step that it
  // followed. An older build wouldn't, so it mustn't start.
  db.step(
    "add_payment_after_step",
    """
      alter table payment add after_step_id bigint references step_taken;
      create index payment_by_step on payment (after_step_id)
      """,
  ).block_rollback(),
  rules.payment_follows_latest_step,
  dropped.paid_step_closes_its_case,
  db.step(
    "add_cured_status",
    """
      alter table arrears_case drop constraint arrears_case_status_check,
        add constraint arrears_case_status_check
          check (status in ('open', 'paid', 'cured', 'moved_out', 'sold'))
      """,
  ),
  dropped.cured_case_met_its_sum,
  // An older payment has only its day. On a step's own day, the step's balance can still tell: it
  // was the charges up to some point, less the payments up to some point. A payment counts as
  // later only if it's past every such point that fits.
  db.step(
    "cure_older_cases",
    """
      with latest as materialized (
        select step.id, step.lease_id, step.taken_on, (
          select max(paid.id)
          from (
            select id, sum(cents - refunded_cents) over (order by id) as cents from payment
            where lease_id = step.lease_id and received_on <= step.taken_on
            union all select 0, 0
          ) paid
          join (
            select sum(cents) over (order by id) as cents from charge
            where lease_id = step.lease_id and due_on <= step.taken_on
          ) charged on charged.cents = paid.cents + step.balance_cents
        ) as last_payment_before
        from arrears_case cross join lateral (
          select * from step_taken where case_id = arrears_case.id order by number desc limit 1
        ) step
        where arrears_case.status = 'open')
      update payment set after_step_id = latest.id from latest
      where payment.lease_id = latest.lease_id
        and (payment.received_on > latest.taken_on
          or (payment.received_on = latest.taken_on and payment.id > latest.last_payment_before));

      update arrears_case set status = 'cured', closed_on = met.last_paid_on
      from (
        select step.case_id, max(payment.received_on) as last_paid_on
        from step_taken step join payment on payment.after_step_id = step.id
        group by step.id having sum(payment.cents) >= step.balance_cents
      ) met
      where arrears_case.id = met.case_id and arrears_case.status = 'open'
      """,
  ),
  // It's null for a token from before this step, and an older build wouldn't keep it true.
  db.step(
    "add_token_giver",
    """
      alter table account add token_given_by bigint references account,
        add constraint giver_needs_a_token check (token_given_by is null or token_hash is not null);
      create index account_by_token_giver on account (token_given_by)
      """,
  ).block_rollback(),
  // Under "C", only A to Z have a case. Where labels that are already saved clash, the first
  // holds the label against new units, and the rest are left out of the index.
  db.step(
    "compare_labels_loosely",
    """
      alter table unit add is_old_duplicate boolean not null default false;
      update unit set is_old_duplicate = true
      where id not in (select min(id) from unit group by lower(btrim(label) collate "C"));
      create unique index label_is_used_once on unit (lower(btrim(label) collate "C"))
        where not is_old_duplicate
      """,
  ),
]

// Staff reverse payments and waive charges, and a case can reopen.
const reversals: List<db.Step> = [
  // A reversed payment keeps its shares, for its receipt. An older build would count them.
  db.step(
    "add_reversals",
    """
      alter table payment
        add reversed_on date,
        add reversed_by bigint references account,
        add reversal_reason text,
        add constraint reversal_is_whole
          check (num_nulls(reversed_on, reversed_by, reversal_reason) in (0, 3)),
        add constraint reversal_leaves_no_credit check (reversed_on is null or credit_cents = 0)
      """,
  ).block_rollback(),
  rules.reversed_payment_is_final,
  rules.share_is_final,
  rules.share_is_kept,
  db_rules.drop("payment_adds_up_with_refund"),
  rules.payment_adds_up_until_reversed,
  db.step(
    "create_waiver",
    """
      alter table charge add waived_cents bigint not null default 0;
      create table waiver (
        id bigserial primary key,
        lease_id bigint not null,
        charge_id bigint not null,
        cents bigint not null check (cents > 0),
        reason text not null,
        waived_on date not null,
        waived_by bigint not null references account,
        after_step_id bigint references step_taken,
        foreign key (lease_id, charge_id) references charge (lease_id, id));
      create index waiver_by_lease on waiver (lease_id, id);
      create index waiver_by_charge on waiver (charge_id);
      create index waiver_by_step on waiver (after_step_id);
      create trigger set_id before insert on waiver for each row execute function set_id_in_lease()
      """,
  ),
  rules.waiver_follows_latest_step,
  rules.waiver_is_final,
  rules.waiver_is_kept,
  db_rules.drop("charge_adds_up"),
  rules.charge_adds_up_as_it_stands,
  // `can_reopen` is set as a case is paid or cured, so it's false for one that closed earlier.
  db.step(
    "add_reopening",
    """
      alter table arrears_case add can_reopen boolean not null default false
        check (not can_reopen or status in ('paid', 'cured'))
      """,
  ),
  db.step(
    "add_lapsed_steps",
    """
      alter table step_taken add is_lapsed boolean not null default false,
        drop constraint step_is_taken_once;
      create unique index step_is_taken_once on step_taken (case_id, number) where not is_lapsed;
      create index step_by_case on step_taken (case_id)
      """,
  ),
  db_rules.drop("closed_case_is_final"),
  rules.closed_case_is_final_unless_reopened,
  rules.reopening_leaves_only_notices,
  db_rules.drop("step_follows_its_wait"),
  dropped.step_follows_its_wait_unlapsed,
  db_rules.drop("step_is_final"),
  db_rules.drop("paid_step_closes_its_case"),
  db_rules.drop("cured_case_met_its_sum"),
  // A step names the last charge that was added before it. Older rows have only their days, and a
  // charge on a step's own day is treated as the first of the two.
  db.step(
    "add_step_last_charge",
    """
      alter table step_taken add last_charge_id bigint;
      update step_taken set last_charge_id = (
        select max(id) from charge
        where lease_id = step_taken.lease_id and due_on <= step_taken.taken_on);
      alter table step_taken alter last_charge_id set not null
      """,
  ),
  rules.step_follows_latest_charge,
  dropped.step_is_final_unless_it_lapses,
  dropped.paid_step_closes_its_case_while_met,
  dropped.cured_case_met_its_sum_as_it_stands,
]

// Staff record the day that a notice was mailed.
const mailing_days: List<db.Step> = [
  // An older build would count a notice's wait from the day that it was taken.
  db.step(
    "add_mailing_day",
    """
      alter table step_taken
        add mailed_on date,
        add mailing_recorded_by bigint references account,
        add constraint mailing_is_whole check ((mailed_on is null) = (mailing_recorded_by is null)),
        add constraint mailing_follows_its_notice check (mailed_on >= taken_on)
      """,
  ).block_rollback(),
  rules.step_begins_unmailed,
  db_rules.drop("step_is_final_unless_it_lapses"),
  rules.step_is_final_unless_lapsed_or_mailed,
  db_rules.drop("step_follows_its_wait_unlapsed"),
  rules.step_follows_its_wait_as_mailed,
  rules.mailing_keeps_each_wait,
]

// The sum to meet is the latest notice's, and mailing days and reopening have more rules.
const notice_sums: List<db.Step> = [
  // The sum to meet is now the latest notice's. An older build would go by the latest step's.
  db_rules.drop("paid_step_closes_its_case_while_met").block_rollback(),
  db_rules.drop("cured_case_met_its_sum_as_it_stands"),
  // `cure_older_cases` only placed the payments that followed a latest step. This places the rest
  // of those that followed a latest notice, in the same way. A notice that comes after a waiver
  // or a reversal is too new to have any, and its balance would mislead.
  db.step(
    "place_older_payments_after_notices",
    """
      with latest as materialized (
        select notice.id, notice.lease_id, notice.taken_on, (
          select max(paid.id)
          from (
            select id, sum(cents - refunded_cents) over (order by id) as cents from payment
            where lease_id = notice.lease_id and received_on <= notice.taken_on
            union all select 0, 0
          ) paid
          join (
            select sum(cents) over (order by id) as cents from charge
            where lease_id = notice.lease_id and due_on <= notice.taken_on
          ) charged on charged.cents = paid.cents + notice.balance_cents
        ) as last_payment_before
        from lease cross join lateral (
          select step_taken.* from step_taken join policy_step using (policy_id, number)
          where lease_id = lease.id and kind = 'notice' order by id desc limit 1
        ) notice
        where not exists (
            select 1 from waiver where lease_id = lease.id and waived_on <= notice.taken_on)
          and not exists (
            select 1 from payment where lease_id = lease.id and reversed_on <= notice.taken_on))
      update payment set after_step_id = latest.id from latest
      where payment.lease_id = latest.lease_id
        and payment.after_step_id is null and payment.reversed_on is null
        and (payment.received_on > latest.taken_on
          or (payment.received_on = latest.taken_on and payment.id > latest.last_payment_before))
      """,
  ),
  // These cases close today. That's the day in UTC, unless a payment shows that it's later here.
  db.step(
    "cure_cases_with_met_notices",
    """
      update arrears_case set status = 'cured', can_reopen = true,
        closed_on = greatest((now() at time zone 'UTC')::date,
          (select max(received_on) from payment where lease_id = arrears_case.lease_id))
      where status = 'open' and (
        select notice.balance_cents <=
          (select coalesce(sum(cents - refunded_cents), 0) from payment
            where lease_id = notice.lease_id and after_step_id >= notice.id
              and reversed_on is null)
          + (select coalesce(sum(cents), 0) from waiver
            where lease_id = notice.lease_id and after_step_id >= notice.id
              and charge_id <= notice.last_charge_id)
        from step_taken notice join policy_step using (policy_id, number)
        where case_id = arrears_case.id and kind = 'notice' order by number desc limit 1)
      """,
  ),
  rules.payment_closes_a_met_case,
  rules.waiver_closes_a_met_case,
  rules.case_follows_its_notice,
  rules.later_steps_lapse_too,
  rules.only_owner_moves_mailing_earlier,
  rules.case_reopens_within_60_days,
]

// Postgres checks an edit of a saved payment.
const payment_edits: List<db.Step> = [rules.payment_edit_closes_a_met_case]
