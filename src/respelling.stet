// The migrations that brought saved rows under the rule of spelling, each time that it changed.
// They have run, so they keep their text, in which "paper" means any bill. Each has its own copy
// of the rule in SQL, which misses a few rare characters. Today's rule is in spelling.stet.
//
// - Their work on bills has been taken over by upgrade.stet. It refuses two copies of a bill before
//   these run, and corrects every key afterward.
// - Their checks on categories are still the only ones. So a category with one of those rare
//   characters can join another with no refusal, as README.md warns.
import server/db

// For the next two steps. It does to saved text what `spelling.plain` does to new text, and needs a
// database in UTF-8.
pub const create_plain_spelling = db.step(
  "create_plain_spelling",
  """
    create function plain_spelling(saved text) returns text language sql as $$
      select lower(normalize(regexp_replace(saved,
        '[\\u00ad\\u034f\\u061c\\u115f\\u1160\\u17b4\\u17b5\\u180b-\\u180f\\u200b-\\u200f'
        '\\u202a-\\u202e\\u2060-\\u206f\\u3164\\ufe00-\\ufe0f\\ufeff\\uffa0\\ufff0-\\ufff8'
        '\\U0001bca0-\\U0001bca3\\U0001d173-\\U0001d17a\\U000e0000-\\U000e0fff]',
        '', 'g'), nfkc) collate "C")
    $$
    """,
).ignorable()

// Gave bills keys in their plain spelling, and refused two copies. upgrade.stet now does both.
pub const key_bills_by_plain_spelling = db.step(
  "key_papers_by_plain_spelling",
  """
    create temporary table new_key on commit drop as
      select id, kind = 'purchase_order' as is_order,
        translate(plain_spelling(payee_key), '۰۱۲۳۴۵۶۷۸۹ ', '0123456789') as payee_key,
        translate(plain_spelling(reference_key), '۰۱۲۳۴۵۶۷۸۹ ', '0123456789') as reference_key
      from cost where status <> 'void';
    do $$
      declare twins text := (
        select string_agg(ids, '; ') from (
          select string_agg(id::text, ' and ' order by id) as ids from new_key
          group by payee_key, reference_key, is_order having count(*) > 1) same);
      begin
        if twins is not null then
          raise 'These costs are the same paper, so void all but one of each: %', twins;
        end if;
      end
    $$;
    alter table cost disable trigger user;
    update cost set payee_key = new_key.payee_key, reference_key = new_key.reference_key
    from new_key where new_key.id = cost.id
      and (cost.payee_key, cost.reference_key) <> (new_key.payee_key, new_key.reference_key);
    alter table cost enable trigger user
    """,
)

// Still needed. Saved categories are read in their plain spelling, so two may turn out to be one.
// That mustn't change a closed job's figures, or make a fixed price of a line that was at cost.
pub const check_categories_by_plain_spelling = db.step(
  "check_categories_by_plain_spelling",
  """
    do $$
      declare
        closed_jobs text := (
          select string_agg(distinct job_id::text, ', ') from (
            select job_id from job join (
              select job_id, category from portion
              union select job_id, category from overrun
              union select job_id, category
                from estimate join estimate_line on estimate_id = estimate.id
            ) used on job_id = job.id
            where job.status = 'closed'
            group by job_id, trim(plain_spelling(category)) having count(*) > 1) same);
        estimates text := (
          select string_agg(distinct id::text, ', ') from (
            select id from estimate join estimate_line on estimate_id = id
            where status in ('pending', 'approved')
            group by id, trim(plain_spelling(category)) having count(distinct pricing) > 1) same);
      begin
        if closed_jobs is not null then
          raise 'These jobs spell a category in two ways, so reopen them first: %', closed_jobs;
        elsif estimates is not null then
          raise 'These estimates have one category both fixed and at cost: %', estimates;
        end if;
      end
    $$;
    drop function plain_spelling
    """,
)

// Does both jobs again, for `spelling.key`. upgrade.stet has taken over the parts that use
// `new_key`, and the checks of `closed_jobs` and `estimates` are still needed. It's all one step,
// so that if it stops, the old build has its rows as it left them, and every check is made again
// after they're mended. Once it has run, an older build would miss the new keys and count bills
// twice.
pub const compare_everyday_spellings = db.step(
  "compare_everyday_spellings",
  """
    -- What `spelling.key` does to text that's already plain, with no spaces or other digits.
    create function everyday_key(saved text) returns text language plpgsql as $$
      declare simpler text;
      begin
        loop
          simpler := normalize(translate(
            regexp_replace(saved, '[\\u0640\\u064b-\\u0652\\u0670]', '', 'g'),
            U&'\\0623\\0625\\0622\\0671\\0649\\0629', U&'\\0627\\0627\\0627\\0627\\064a\\0647'), nfc);
          if simpler = saved then return saved; end if;
          saved := simpler;
        end loop;
      end
    $$;

    create temporary table new_key on commit drop as
      select id, kind = 'purchase_order' as is_order,
        everyday_key(payee_key) as payee_key, everyday_key(reference_key) as reference_key
      from cost where status <> 'void';

    create temporary table closed_category on commit drop as
      select job_id, category from job join (
        select job_id, category from portion
        union select job_id, category from overrun
        union select job_id, category from estimate join estimate_line on estimate_id = estimate.id
      ) used on job_id = job.id
      where job.status = 'closed';

    -- How each category is shown, which is what the old build compared, and its key.
    create temporary table category_key on commit drop as
      with digits as (
        select string_agg(chr(zero + n), '' order by zero, n) as others,
          string_agg(n::text, '' order by zero, n) as ascii
        from generate_series(0, 9) n, unnest(array[
        1632, 1776, 1984, 2406, 2534, 2662, 2790, 2918, 3046, 3174, 3302, 3430, 3558, 3664,
        3792, 3872, 4160, 4240, 6112, 6160, 6470, 6608, 6784, 6800, 6992, 7088, 7232, 7248,
        42528, 43216, 43264, 43472, 43504, 43600, 44016, 65296, 66720, 68912, 68928, 69734,
        69872, 69942, 70096, 70384, 70736, 70864, 71248, 71360, 71376, 71386, 71472, 71904,
        72016, 72688, 72784, 73040, 73120, 73184, 73552, 90416, 92768, 92864, 93008, 93552,
        118000, 120782, 120792, 120802, 120812, 120822, 123200, 123632, 124144, 124401, 125264,
        130032]) zero)
      select category,
        case when length(plain) between 1 and 100 then plain else category end as shown,
        everyday_key(translate(
          regexp_replace(plain, '[\\t-\\r \\u0085\\u1680\\u2028\\u2029]', '', 'g'), others, ascii)) as key
      from digits, (
        select category, trim(lower(normalize(regexp_replace(category,
          '[\\u00ad\\u034f\\u061c\\u115f\\u1160\\u17b4\\u17b5\\u180b-\\u180f\\u200b-\\u200f'
          '\\u202a-\\u202e\\u2060-\\u206f\\u3164\\ufe00-\\ufe0f\\ufeff\\uffa0\\ufff0-\\ufff8'
          '\\U0001bca0-\\U0001bca3\\U0001d173-\\U0001d17a\\U000e0000-\\U000e0fff]',
          '', 'g'), nfkc) collate "C")) as plain
        from (select category from closed_category union select category from estimate_line) saved
      ) spelled;

    do $$
      declare
        twins text := (
          select string_agg(ids, '; ') from (
            select string_agg(id::text, ' and ' order by id) as ids from new_key
            group by payee_key, reference_key, is_order having count(*) > 1) same);
        closed_jobs text := (
          select string_agg(distinct job_id::text, ', ') from (
            select job_id from closed_category join category_key using (category)
            group by job_id, key having count(distinct shown) > 1) same);
        estimates text := (
          select string_agg(distinct id::text, ', ') from (
            select id from estimate join estimate_line on estimate_id = id
              join category_key using (category)
            where status in ('pending', 'approved')
            group by id, key having count(distinct pricing) > 1) same);
      begin
        if twins is not null then
          raise 'These costs are the same paper, so void all but one of each: %', twins;
        elsif closed_jobs is not null then
          raise 'These jobs spell a category in two ways, so reopen them first: %', closed_jobs;
        elsif estimates is not null then
          raise 'These estimates have one category both fixed and at cost: %', estimates;
        end if;
      end
    $$;

    alter table cost disable trigger user;
    update cost set payee_key = new_key.payee_key, reference_key = new_key.reference_key
    from new_key where new_key.id = cost.id
      and (cost.payee_key, cost.reference_key) <> (new_key.payee_key, new_key.reference_key);
    alter table cost enable trigger user;
    drop function everyday_key
    """,
).block_rollback()
