// Lets the tests in test/ make a list with small pages, and look inside one.

import ./page { spare_in_page }

// A list whose pages have 1 << bits values, so that a few values can fill several.
pub fn list_with_pages(take plan: Plan, bits: PageBits) -> ByteList {
  ByteList.with_pages(plan, bits)
}

pub fn page_size_of(list: ByteList) -> Size { list.page_size() }

pub fn pages_of(list: ByteList) -> [Page] { list.pages }

pub fn spare_in_last_page(edit list: ByteList) -> Int {
  last = list.pages.size - 1
  spare_in_page(edit list.pages[last])
}

// Removes a range page by page from the front, even where remove_range would go another way.
pub fn close_in_place(edit list: ByteList, start: Size, end: Size) { list.close_range(start, end) }
