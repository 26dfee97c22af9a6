// Walks a tree in sorted depth-first order, while workers read folders ahead of the caller.

pub module

import ./source

pub trait Source = source.Source
pub type FolderId = source.FolderId
pub type Name = source.Name
pub type Item = source.Item
pub type ItemKind = source.ItemKind
pub type Page = source.Page
pub type Unreadable = source.Unreadable
