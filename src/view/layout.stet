// How the sheet's page shares out its rows. Nothing here draws.
//
// The picture keeps its size. On a short screen, these give way to a petition's card or notice, in
// this order:
// 1. The oldest survivor.
// 2. The older news, a row at a time.
// 3. The latest news, but only if the cards have outgrown the rows that are kept for them.
//
// The cards are measured, so nothing here has to change when one gains a line.
part of view

const full_news_rows = 3
const latest_news_rows = 1

// The smallest terminal that the game is meant for has 24 rows, of which the title takes 1 and the
// key bar 2.
const smallest_page_rows = 24 - 1 - 2

data Layout {
  picture_columns: Size,
  picture_rows: Size,
  shows_oldest: Bool,
  news_rows: Size,
  // The offer of u is just below the picture. If no row is free there, it takes one of the news's.
  is_offer_in_news: Bool,
}

fn Layout.new(columns: Size, rows: Size, sidebar: Sidebar) -> Layout {
  (picture_columns, picture_rows) =
    picture.size_within(max(columns - sidebar_width - 1, 0), max(rows - full_news_rows, 0))
  (shows_oldest, news_rows) = oldest_and_news(rows, sidebar)
  is_offer_in_news = news_rows == full_news_rows and picture_rows + news_rows >= rows
  Layout { picture_columns, picture_rows, shows_oldest, news_rows, is_offer_in_news }
}

// Whether the oldest survivor stays, and how many rows of news do.
fn oldest_and_news(rows: Size, sidebar: Sidebar) -> (Bool, Size) {
  kept = rows_kept(sidebar) else return (true, full_news_rows)
  needed = rows_needed(sidebar)
  left = rows - max(kept, needed)
  if left >= full_news_rows + rows_of(sidebar.oldest) { return (true, full_news_rows) }

  least_news_rows = if needed > kept { 0 } else { latest_news_rows }
  (false, left.clamp(least_news_rows, full_news_rows))
}

// By the cards that never give way.
fn rows_needed(sidebar: Sidebar) -> Int {
  rows_of(sidebar.commission)
    + rows_of(sidebar.petition)
    + rows_of(sidebar.notice)
    + rows_of(sidebar.under_hand)
}

// Those cards get this many rows even while they need fewer, so that the page stays still as their
// lines come and go. On the smallest page, a petition's card leaves room for just the latest news,
// and a notice for everything. It's none if there's neither, and then nothing gives way.
fn rows_kept(sidebar: Sidebar) -> Int? {
  if not sidebar.petition.is_empty() {
    smallest_page_rows - latest_news_rows
  } else if not sidebar.notice.is_empty() {
    smallest_page_rows - full_news_rows - rows_of(sidebar.oldest)
  } else {
    none
  }
}
