"""The Python side of old_reader.stet."""

import mirror_notebook
from stet import OldSession


def read(text):
    # Nothing is saved from here, so this skips the work of tying comments to their lines.
    notebook, _ = mirror_notebook._parse(text)
    return [read_session(notebook, session) for session in notebook.sessions]


def read_session(notebook, session):
    try:
        focus = mirror_notebook.focus_positions(notebook, session)
        profile = mirror_notebook.surface_heights(notebook, session)
    except mirror_notebook.NotebookError:
        focus, profile = [], []
    return OldSession(str(session.date), focus, profile)
