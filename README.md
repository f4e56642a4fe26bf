# settle

A Stet package that lays a book out again and again, until its page references and its contents
list agree with the pages that they helped to determine.
