// A person's list of who has supervised them.
