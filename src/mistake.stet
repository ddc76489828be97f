// Something that the editors have to mend in the portal before a site can be built from it.
pub data Mistake { message: Text }
