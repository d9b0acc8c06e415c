"""The Python side of old_reader.stet."""

import mirror_notebook
from stet import OldSession


def read(text):
    notebook = mirror_notebook.loads(text, keep_comments=False)  # Nothing is saved from here.
    return [read_session(notebook, session) for session in notebook.sessions]


def read_session(notebook, session):
    try:
        focus = mirror_notebook.focus_positions(notebook, session)
        profile = mirror_notebook.surface_heights(notebook, session)
    except mirror_notebook.NotebookError:
        focus, profile = [], []
    return OldSession(str(session.date), focus, profile)
