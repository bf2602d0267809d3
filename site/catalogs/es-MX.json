{
  "deps/extra/data_table/data_table.Say.table_ascending: {column}, ascending": "{column}, ascendente",
  "deps/extra/data_table/data_table.Say.table_blank: (blank)": "(en blanco)",
  "deps/extra/data_table/data_table.Say.table_clear_filters: Clear filters": "Quitar filtros",
  "deps/extra/data_table/data_table.Say.table_clear_selection: Clear selection": "Quitar la selección",
  "deps/extra/data_table/data_table.Say.table_columns: Columns": "Columnas",
  "deps/extra/data_table/data_table.Say.table_descending: {column}, descending": "{column}, descendente",
  "deps/extra/data_table/data_table.Say.table_filter: Filter by {column}": "Filtrar por {column}",
  "deps/extra/data_table/data_table.Say.table_filter_in_use: Filter by {column} ({count, number})": "Filtrar por {column} ({count, number})",
  "deps/extra/data_table/data_table.Say.table_loading: Loading…": "Cargando…",
  "deps/extra/data_table/data_table.Say.table_no: No": "No",
  "deps/extra/data_table/data_table.Say.table_no_matches: No results": "Sin resultados",
  "deps/extra/data_table/data_table.Say.table_no_matches_hint: Try other words, or fewer filters.": "Prueba con otras palabras o con menos filtros.",
  "deps/extra/data_table/data_table.Say.table_no_rows: Nothing here yet": "Aún no hay nada",
  "deps/extra/data_table/data_table.Say.table_number: {n, number}": "{n, number}",
  "deps/extra/data_table/data_table.Say.table_page_size: Rows per page": "Filas por página",
  "deps/extra/data_table/data_table.Say.table_reset: Reset": "Restablecer",
  "deps/extra/data_table/data_table.Say.table_resize: Resize {column}": "Cambiar el ancho de {column}",
  "deps/extra/data_table/data_table.Say.table_search: Search": "Buscar",
  "deps/extra/data_table/data_table.Say.table_select_all: Select all {total, number}": "Seleccionar las {total, number}",
  "deps/extra/data_table/data_table.Say.table_select_page: Select all rows shown": "Seleccionar las filas visibles",
  "deps/extra/data_table/data_table.Say.table_select_row: Select {row}": "Seleccionar {row}",
  "deps/extra/data_table/data_table.Say.table_selected: {count, number} of {total, number} selected": "{count, number} de {total, number} seleccionadas",
  "deps/extra/data_table/data_table.Say.table_showing: {first, number}–{last, number} of {total, number}": "{first, number}–{last, number} de {total, number}",
  "deps/extra/data_table/data_table.Say.table_sort: Sort by": "Ordenar por",
  "deps/extra/data_table/data_table.Say.table_sort_rank: {column}, sort {rank, number}": "{column}, criterio {rank, number}",
  "deps/extra/data_table/data_table.Say.table_unsorted: Default order": "Orden habitual",
  "deps/extra/data_table/data_table.Say.table_yes: Yes": "Sí",
  "deps/extra/data_table/grid.News.grid_changed: {count, plural, one {Changed # cell} other {Changed # cells}}": "{count, plural, one {Cambió # celda} other {Cambiaron # celdas}}",
  "deps/extra/data_table/grid.News.grid_changed_some: {count, plural, one {Changed # cell} other {Changed # cells}}. {fixed, plural, one {# cell} other {# cells}} can't be edited.": "{count, plural, one {Cambió # celda} other {Cambiaron # celdas}}. {fixed, plural, one {# celda no se puede} other {# celdas no se pueden}} editar.",
  "deps/extra/data_table/grid.News.grid_copied: {count, plural, one {Copied # cell} other {Copied # cells}}": "{count, plural, one {Se copió # celda} other {Se copiaron # celdas}}",
  "deps/extra/data_table/grid.News.grid_no: No": "No",
  "deps/extra/data_table/grid.News.grid_no_room: Nothing was pasted, since it doesn't fit here.": "No se pegó nada, porque no cabe aquí.",
  "deps/extra/data_table/grid.News.grid_not_an_option: This isn't one of the choices.": "No es una de las opciones.",
  "deps/extra/data_table/grid.News.grid_not_changed: Nothing was changed. In {row}, {problem}": "No cambió nada. En {row}, {problem}",
  "deps/extra/data_table/grid.News.grid_not_copied: This browser wouldn't copy it.": "El navegador no permitió copiar.",
  "deps/extra/data_table/grid.News.grid_not_kept: “{typed}” wasn't kept.": "No se conservó “{typed}”.",
  "deps/extra/data_table/grid.News.grid_problem: {column}: {reason}": "{column}: {reason}",
  "deps/extra/data_table/grid.News.grid_required: This can't be blank.": "No puede quedar en blanco.",
  "deps/extra/data_table/grid.News.grid_two_dates: This could be more than one date.": "Podría ser más de una fecha.",
  "deps/extra/data_table/grid.News.grid_unreadable: This isn't in the right format.": "El formato no es correcto.",
  "deps/extra/data_table/grid.News.grid_yes: Yes": "Sí",
  "deps/extra/data_table/pagination.Say.pagination_next: Next page": "Página siguiente",
  "deps/extra/data_table/pagination.Say.pagination_number: {page, number}": "{page, number}",
  "deps/extra/data_table/pagination.Say.pagination_page: Page {page, number}": "Página {page, number}",
  "deps/extra/data_table/pagination.Say.pagination_pages: Pages": "Páginas",
  "deps/extra/data_table/pagination.Say.pagination_previous: Previous page": "Página anterior",
  "deps/extra/diff_view/diff_view.Say.added: Added": "Se agregó",
  "deps/extra/diff_view/diff_view.Say.blank_line: Blank line": "Línea en blanco",
  "deps/extra/diff_view/diff_view.Say.bold: Bold": "Negritas",
  "deps/extra/diff_view/diff_view.Say.bullet: {level, plural, =1 {Bulleted item} other {Level # bulleted item}}": "{level, plural, =1 {Viñeta} other {Viñeta de nivel #}}",
  "deps/extra/diff_view/diff_view.Say.changed_count: {count, plural, =0 {No changes} one {# paragraph changed} other {# paragraphs changed}}": "{count, plural, =0 {Sin cambios} one {Cambió # párrafo} other {Cambiaron # párrafos}}",
  "deps/extra/diff_view/diff_view.Say.code: Code": "Código",
  "deps/extra/diff_view/diff_view.Say.counts: {added, number} added, {removed, number} removed": "{added, number} agregadas, {removed, number} eliminadas",
  "deps/extra/diff_view/diff_view.Say.deleted_file: Deleted": "Eliminado",
  "deps/extra/diff_view/diff_view.Say.file_count: {count, plural, one {# file} other {# files}}": "{count, plural, one {# archivo} other {# archivos}}",
  "deps/extra/diff_view/diff_view.Say.heading: {level, plural, =1 {Heading} other {Level # heading}}": "{level, plural, =1 {Título} other {Título de nivel #}}",
  "deps/extra/diff_view/diff_view.Say.inline_layout: Inline": "En línea",
  "deps/extra/diff_view/diff_view.Say.italic: Italic": "Cursivas",
  "deps/extra/diff_view/diff_view.Say.joined: Paragraphs joined": "Párrafos unidos",
  "deps/extra/diff_view/diff_view.Say.kind_changed: {old_kind} changed to {new_kind}": "{old_kind} cambió a {new_kind}",
  "deps/extra/diff_view/diff_view.Say.layout: Layout": "Vista",
  "deps/extra/diff_view/diff_view.Say.link: Link to {address}": "Enlace a {address}",
  "deps/extra/diff_view/diff_view.Say.mark_added: {mark} added": "Se agregó: {mark}",
  "deps/extra/diff_view/diff_view.Say.mark_removed: {mark} removed": "Se quitó: {mark}",
  "deps/extra/diff_view/diff_view.Say.moved_away: Moved from here": "Se movió de aquí",
  "deps/extra/diff_view/diff_view.Say.moved_here: Moved to here": "Se movió aquí",
  "deps/extra/diff_view/diff_view.Say.new_file: New": "Nuevo",
  "deps/extra/diff_view/diff_view.Say.no_changes: No changes": "Sin cambios",
  "deps/extra/diff_view/diff_view.Say.no_newline: No newline at the end": "Sin salto de línea al final",
  "deps/extra/diff_view/diff_view.Say.not_a_patch: This text isn't a patch that can be shown.": "Este texto no es un parche que se pueda mostrar.",
  "deps/extra/diff_view/diff_view.Say.numbered: {level, plural, =1 {Numbered item} other {Level # numbered item}}": "{level, plural, =1 {Inciso} other {Inciso de nivel #}}",
  "deps/extra/diff_view/diff_view.Say.old_label: (was {label})": "(antes {label})",
  "deps/extra/diff_view/diff_view.Say.paragraph: Paragraph": "Párrafo",
  "deps/extra/diff_view/diff_view.Say.paragraph_added: {kind} added": "Se agregó: {kind}",
  "deps/extra/diff_view/diff_view.Say.paragraph_removed: {kind} removed": "Se quitó: {kind}",
  "deps/extra/diff_view/diff_view.Say.quote: Quote": "Cita",
  "deps/extra/diff_view/diff_view.Say.removed: Removed": "Se quitó",
  "deps/extra/diff_view/diff_view.Say.side_by_side: Side by side": "Lado a lado",
  "deps/extra/diff_view/diff_view.Say.space_added: Space added": "Se agregó un espacio",
  "deps/extra/diff_view/diff_view.Say.space_changed: Kind of space changed": "Cambió el tipo de espacio",
  "deps/extra/diff_view/diff_view.Say.space_removed: Space removed": "Se quitó un espacio",
  "deps/extra/diff_view/diff_view.Say.split: Paragraph split": "Párrafo dividido",
  "deps/extra/diff_view/diff_view.Say.strikethrough: Strikethrough": "Tachado",
  "deps/extra/diff_view/diff_view.Say.underline: Underline": "Subrayado",
  "deps/extra/diff_view/diff_view.Say.unfold: Show {count, number} unchanged lines": "Mostrar {count, number} líneas sin cambios",
  "deps/extra/diff_view/diff_view.Say.unfold_paragraphs: Show {count, number} unchanged paragraphs": "Mostrar {count, number} párrafos sin cambios",
  "deps/extra/diff_view/diff_view.Say.whole_text: Show the whole text": "Mostrar todo el texto",
  "document: Cotejo": "Cotejo",
  "site/src/account_screen.Say.byline: Your name, as in a byline": "Tu nombre, como firmas tus notas",
  "site/src/account_screen.Say.change: Change password": "Cambiar la contraseña",
  "site/src/account_screen.Say.changed: Your password has been changed.": "Tu contraseña cambió.",
  "site/src/account_screen.Say.current: Current password": "Contraseña actual",
  "site/src/account_screen.Say.new: New password": "Contraseña nueva",
  "site/src/account_screen.Say.people: People": "Personas",
  "site/src/account_screen.Say.rename: Save your name": "Guardar tu nombre",
  "site/src/account_screen.Say.sign_out: Sign out": "Cerrar sesión",
  "site/src/account_screen.Say.title: Your account": "Tu cuenta",
  "site/src/app.Say.front_page: Go to the front page": "Ir a la portada",
  "site/src/credit_changes.Say.byline: Byline: was <del>{was}</del>, now <ins>{now}</ins>": "Firma: antes <del>{was}</del>, ahora <ins>{now}</ins>",
  "site/src/credit_changes.Say.source: Source: was <del>{was}</del>, now <ins>{now}</ins>": "Fuente: antes <del>{was}</del>, ahora <ins>{now}</ins>",
  "site/src/credit_changes.Say.table_title: Table’s title: was <del>{was}</del>, now <ins>{now}</ins>": "Título de la tabla: antes <del>{was}</del>, ahora <ins>{now}</ins>",
  "site/src/desk_screen.Say.about: Every published statement, checked against the latest numbers.": "Cada dato publicado, cotejado con los números más recientes.",
  "site/src/desk_screen.Say.author: Author": "Firma",
  "site/src/desk_screen.Say.check: Since it was approved": "Desde que se aprobó",
  "site/src/desk_screen.Say.desk: Desk": "Mesa",
  "site/src/desk_screen.Say.example: Try it with an example": "Probar con un ejemplo",
  "site/src/desk_screen.Say.new_story: New story": "Nueva nota",
  "site/src/desk_screen.Say.no_stories: There are no stories yet. Add a table, write a story from it, and tie its figures to the numbers.": "Aún no hay notas. Agrega una tabla, escribe una nota y vincula sus cifras a los números.",
  "site/src/desk_screen.Say.status: Status": "Estatus",
  "site/src/desk_screen.Say.story: Story": "Nota",
  "site/src/layout.Say.corrections: Corrections": "Correcciones",
  "site/src/layout.Say.sign_in: Newsroom sign-in": "Redacción",
  "site/src/layout.Say.sign_in_again: Sign in again": "Vuelve a entrar",
  "site/src/layout.Say.stories: Stories": "Notas",
  "site/src/layout.Say.tables: Tables": "Tablas",
  "site/src/new_story_screen.Say.add_table: Add a table": "Agregar una tabla",
  "site/src/new_story_screen.Say.headline: Headline": "Titular",
  "site/src/new_story_screen.Say.language: The language it’s written in": "El idioma en que se escribe",
  "site/src/new_story_screen.Say.no_tables: A story is written from a table, and there are none yet.": "Cada nota se basa en una tabla, y aún no hay ninguna.",
  "site/src/new_story_screen.Say.start: Start writing": "Empezar a escribir",
  "site/src/new_story_screen.Say.table: The table it’s written from": "La tabla en que se basa",
  "site/src/new_story_screen.Say.title: New story": "Nueva nota",
  "site/src/outcome_views.Say.changed: {count, plural, one {changed figure} other {changed figures}}": "{count, plural, one {cifra que cambió} other {cifras que cambiaron}}",
  "site/src/outcome_views.Say.harmless: {count, plural, one {harmless movement} other {harmless movements}}": "{count, plural, one {ajuste sin efecto} other {ajustes sin efecto}}",
  "site/src/outcome_views.Say.overturned: {count, plural, one {overturned claim} other {overturned claims}}": "{count, plural, one {afirmación refutada} other {afirmaciones refutadas}}",
  "site/src/outcome_views.Say.unchanged: unchanged": "sin cambios",
  "site/src/outcome_views.Say.unchecked: can’t be checked": "sin poder cotejar",
  "site/src/pairing_fields.Say.column: Column “{name}”": "Columna “{name}”",
  "site/src/pairing_fields.Say.gone: It has gone": "Ya no está",
  "site/src/pairing_fields.Say.hint: If one was only renamed, choose its new name, and every story will follow it.": "Si solo cambió el nombre, elige el nuevo y todas las notas lo seguirán.",
  "site/src/pairing_fields.Say.row: Row “{name}”": "Fila “{name}”",
  "site/src/pairing_fields.Say.title: Names that this revision loses": "Nombres que se pierden en esta revisión",
  "site/src/people_screen.Say.about: Reporters write stories and keep tables. Editors also approve, and admins also give roles.": "Los reporteros escriben notas y llevan las tablas. Los editores además aprueban, y los administradores asignan roles.",
  "site/src/people_screen.Say.about_admins: An admin can demote or disable any other admin, including you.": "Un administrador puede quitarle el rol o el acceso a cualquier otro, incluso a ti.",
  "site/src/people_screen.Say.actions: Actions": "Acciones",
  "site/src/people_screen.Say.admin: admin": "administrador",
  "site/src/people_screen.Say.disable: Disable": "Desactivar",
  "site/src/people_screen.Say.disabled: disabled": "sin acceso",
  "site/src/people_screen.Say.editor: editor": "editor",
  "site/src/people_screen.Say.enable: Enable": "Activar",
  "site/src/people_screen.Say.invite: Invite": "Invitar",
  "site/src/people_screen.Say.invite_someone: Invite someone": "Invitar a alguien",
  "site/src/people_screen.Say.invited: invited": "con invitación",
  "site/src/people_screen.Say.make: Make {role}": "Hacer {role}",
  "site/src/people_screen.Say.person: Person": "Persona",
  "site/src/people_screen.Say.reader: reader": "lector",
  "site/src/people_screen.Say.reporter: reporter": "reportero",
  "site/src/people_screen.Say.role: Role": "Rol",
  "site/src/people_screen.Say.their_email: Their email": "Su correo",
  "site/src/people_screen.Say.their_name: Their name": "Su nombre",
  "site/src/people_screen.Say.their_role: Their role": "Su rol",
  "site/src/people_screen.Say.withdraw: Withdraw": "Retirar",
  "site/src/proposal_card.Say.approve: Approve": "Aprobar",
  "site/src/proposal_card.Say.approved: Approved. Readers see it now.": "Aprobada. Los lectores ya la ven.",
  "site/src/proposal_card.Say.by: By {name}": "Por {name}",
  "site/src/proposal_card.Say.cancel: Cancel": "Cancelar",
  "site/src/proposal_card.Say.comment: What needs to change": "Qué hay que cambiar",
  "site/src/proposal_card.Say.confirm_approval: Show this to readers now?": "¿Mostrarla ya a los lectores?",
  "site/src/proposal_card.Say.confirm_discard: Discard this draft for good?": "¿Descartar este borrador para siempre?",
  "site/src/proposal_card.Say.correct: Approve the correction": "Aprobar la corrección",
  "site/src/proposal_card.Say.credits: Byline and source, as readers would see them": "Firma y fuente, como las verían los lectores",
  "site/src/proposal_card.Say.discard: Discard the draft": "Descartar el borrador",
  "site/src/proposal_card.Say.drafted: Correction drafted from the revised numbers": "Corrección redactada con los números revisados",
  "site/src/proposal_card.Say.drafted_note: To compare, the note drafted from the latest numbers": "Para comparar, la aclaración redactada con los números más recientes",
  "site/src/proposal_card.Say.is_permanent: It can be corrected later, but stays in the story’s history.": "Se puede corregir después, pero quedará en el historial de la nota.",
  "site/src/proposal_card.Say.kept: {words} {count, plural, one {is flagged, and would stay as it is} other {are flagged, and would stay as they are}}. {why} Approve only if the words are still right.": "{words} {count, plural, one {tiene una alerta y se quedaría como está} other {tienen una alerta y se quedarían como están}}. {why} Aprueba solo si el texto sigue siendo correcto.",
  "site/src/proposal_card.Say.mend: Work on the story": "Trabajar en la nota",
  "site/src/proposal_card.Say.newly_counted: A changed total now counts {rows}, which it didn’t when this story was last approved.": "Un total que cambió ahora incluye {rows}, que no incluía cuando se aprobó esta nota por última vez.",
  "site/src/proposal_card.Say.note: Note to readers": "Aclaración para los lectores",
  "site/src/proposal_card.Say.old_note: The table has been revised since this note was written, so check what it says.": "La tabla se revisó después de escribir esta aclaración. Comprueba lo que dice.",
  "site/src/proposal_card.Say.proposed: Proposed correction": "Corrección propuesta",
  "site/src/proposal_card.Say.publish: Approve and publish": "Aprobar y publicar",
  "site/src/proposal_card.Say.retied: {words} {count, plural, other {would}} be tied to: {tie}. Check that the rest of the story still fits.": "{words} {count, plural, one {se vincularía} other {se vincularían}} a: {tie}. Comprueba que el resto de la nota siga teniendo sentido.",
  "site/src/proposal_card.Say.send: Send": "Enviar",
  "site/src/proposal_card.Say.send_back: Send back": "Devolver",
  "site/src/proposal_card.Say.sent_back: An editor sent this back: “{comment}”": "Un editor la devolvió: “{comment}”",
  "site/src/proposal_card.Say.source: Data: {table}. Source: {source}": "Datos: {table}. Fuente: {source}",
  "site/src/proposal_card.Say.submit: Send to an editor": "Enviar a edición",
  "site/src/proposal_card.Say.unpublished: Not published yet": "Aún sin publicar",
  "site/src/proposal_card.Say.untied: {words} {count, plural, other {would}} no longer be tied to the table.": "{words} {count, plural, one {dejaría} other {dejarían}} de tener vínculo con la tabla.",
  "site/src/proposal_card.Say.until_approved: Nothing changes for readers until an editor approves it.": "Nada cambia para los lectores hasta que un editor lo apruebe.",
  "site/src/proposal_card.Say.yes_discard: Discard": "Descartar",
  "site/src/reader_screens.Say.all_corrections: Every change that we’ve made to a published story, newest first.": "Cada cambio que hemos hecho a una nota publicada, del más reciente al más antiguo.",
  "site/src/reader_screens.Say.by: By {name}": "Por {name}",
  "site/src/reader_screens.Say.count: {count, plural, one {# correction} other {# corrections}}": "{count, plural, one {# corrección} other {# correcciones}}",
  "site/src/reader_screens.Say.first_published: First published": "Publicación original",
  "site/src/reader_screens.Say.history: Correction history": "Historial de correcciones",
  "site/src/reader_screens.Say.no_corrections: Nothing has been corrected.": "No hay correcciones.",
  "site/src/reader_screens.Say.no_stories: Nothing has been published yet.": "Aún no se ha publicado nada.",
  "site/src/reader_screens.Say.older: Older": "Anteriores",
  "site/src/reader_screens.Say.promise: When the numbers behind a story are revised, we check it again, and show you whatever we correct.": "Cuando se revisan los números de una nota, la cotejamos de nuevo y te mostramos todo lo que corregimos.",
  "site/src/reader_screens.Say.show_change: See what changed": "Ver qué cambió",
  "site/src/reader_screens.Say.source: Data: {table}. Source: {source}": "Datos: {table}. Fuente: {source}",
  "site/src/reader_screens.Say.stories: Stories tied to data": "Notas ancladas a los datos",
  "site/src/reset_screens.Say.back: Back": "Volver",
  "site/src/reset_screens.Say.choose: Choose a password": "Elige una contraseña",
  "site/src/reset_screens.Say.email: Email": "Correo",
  "site/src/reset_screens.Say.forgot: Forgot your password?": "¿Olvidaste tu contraseña?",
  "site/src/reset_screens.Say.is_set: Your password has been set.": "Tu contraseña quedó guardada.",
  "site/src/reset_screens.Say.new_link: Get a new link": "Pedir otro enlace",
  "site/src/reset_screens.Say.password: Password": "Contraseña",
  "site/src/reset_screens.Say.send: Send a link": "Enviar un enlace",
  "site/src/reset_screens.Say.sent: If that address has an account, a link is on its way. We send at most one every ten minutes. If your invitation has expired, ask to be invited again.": "Si ese correo tiene una cuenta, el enlace va en camino. Enviamos como máximo uno cada diez minutos. Si tu invitación venció, pide otra.",
  "site/src/reset_screens.Say.set: Set password": "Guardar la contraseña",
  "site/src/reset_screens.Say.sign_in: Sign in with it": "Entrar con ella",
  "site/src/review_screen.Say.approved_by: Last approved by {name}": "Última aprobación: {name}",
  "site/src/review_screen.Say.as_proposed: As proposed": "Versión propuesta",
  "site/src/review_screen.Say.as_published: As published": "Versión publicada",
  "site/src/review_screen.Say.as_reader: See it as readers do": "Ver como lector",
  "site/src/review_screen.Say.edit_story: Edit": "Editar",
  "site/src/review_screen.Say.no_statements: Nothing in this story is tied to its table, so no revision can flag it.": "Nada en esta nota está vinculado a su tabla, así que ninguna revisión la señalará.",
  "site/src/review_screen.Say.statements: Tied statements": "Datos vinculados",
  "site/src/review_screen.Say.table: {title}, revision {revision}": "{title}, revisión {revision}",
  "site/src/review_screen.Say.versions: Versions": "Versiones",
  "site/src/routine_approval.Say.approve: Approve": "Aprobar",
  "site/src/routine_approval.Say.approve_figures: Approve the changed figures ({count, number})": "Aprobar las cifras que cambiaron ({count, number})",
  "site/src/routine_approval.Say.approved: {count, plural, one {# correction was approved. Readers see it now.} other {# corrections were approved. Readers see them now.}}": "{count, plural, one {Se aprobó # corrección. Los lectores ya la ven.} other {Se aprobaron # correcciones. Los lectores ya las ven.}}",
  "site/src/routine_approval.Say.cancel: Cancel": "Cancelar",
  "site/src/routine_approval.Say.confirm: {count, plural, one {Show this correction} other {Show these # corrections}} to readers now?": "¿Mostrar ya {count, plural, one {esta corrección} other {estas # correcciones}} a los lectores?",
  "site/src/routine_approval.Say.is_permanent: Each story can be corrected again later, but this stays in its history.": "Cada nota se puede volver a corregir después, pero esto quedará en su historial.",
  "site/src/sheet_grid.Say.add_column: Add a column": "Agregar columna",
  "site/src/sheet_grid.Say.add_row: Add a row": "Agregar fila",
  "site/src/sheet_grid.Say.column: Column {number}": "Columna {number}",
  "site/src/sheet_grid.Say.columns: Column headings": "Encabezados de las columnas",
  "site/src/sheet_grid.Say.hint: Click a cell and type, or paste a block. A blank cell is missing, and never counts as zero.": "Haz clic en una celda y escribe, o pega un bloque. Una celda vacía es un dato faltante y nunca cuenta como cero.",
  "site/src/sheet_grid.Say.make_ordinary: Mark as ordinary": "Marcar como ordinarias",
  "site/src/sheet_grid.Say.make_summaries: Mark as summaries": "Marcar como resumen",
  "site/src/sheet_grid.Say.numbers: Numbers": "Números",
  "site/src/sheet_grid.Say.paste: Paste a whole table": "Pegar una tabla entera",
  "site/src/sheet_grid.Say.paste_hint: Put the headings in the first row, and the names in the first column. This replaces all that’s in the grid.": "Pon los encabezados en la primera fila y los nombres en la primera columna. Esto reemplaza toda la cuadrícula.",
  "site/src/sheet_grid.Say.pasted: Cells from a spreadsheet, or CSV": "Celdas de una hoja de cálculo, o CSV",
  "site/src/sheet_grid.Say.remove_column: Remove column {number}": "Quitar la columna {number}",
  "site/src/sheet_grid.Say.remove_rows: Remove the ticked rows": "Quitar las filas seleccionadas",
  "site/src/sheet_grid.Say.row_example: State": "Estado",
  "site/src/sheet_grid.Say.row_heading: Heading for the rows": "Encabezado de las filas",
  "site/src/sheet_grid.Say.summary_hint: Tick a row to mark it as a summary, such as the nation or a region. Totals and rankings leave those out.": "Selecciona una fila para marcarla como resumen, como el país o una región. Esas filas no entran en los totales ni en las clasificaciones.",
  "site/src/sheet_grid.Say.use_pasted: Use these cells": "Usar estas celdas",
  "site/src/sign_in.Say.again: Sign in again": "Vuelve a entrar",
  "site/src/sign_in.Say.as_visitor: Continue as a visitor": "Seguir como visitante",
  "site/src/sign_in.Say.code_is_sent: We’ve emailed you a code.": "Te enviamos un código por correo.",
  "site/src/sign_in.Say.create: Create an account": "Crear una cuenta",
  "site/src/sign_in.Say.for_readers: You need no account to read the stories.": "No necesitas una cuenta para leer las notas.",
  "site/src/sign_in.Say.has_ended: Your session has ended.": "Tu sesión terminó.",
  "site/src/sign_in.Say.join: Join": "Registrarme",
  "site/src/sign_in.Say.sign_in: Sign in": "Entrar",
  "site/src/sign_in.Say.title: The newsroom": "La redacción",
  "site/src/sign_in.Say.uncertain: Your account may have been created. If you can’t sign in, try again.": "Es posible que tu cuenta ya exista. Si no puedes entrar, inténtalo de nuevo.",
  "site/src/sign_in.Say.your_name: Name": "Nombre",
  "site/src/statement_views.Say.as_fall: as a fall": "como baja",
  "site/src/statement_views.Say.as_flat: as no change": "como variación nula",
  "site/src/statement_views.Say.as_rise: as a rise": "como alza",
  "site/src/statement_views.Say.billions: in billions": "en miles de millones",
  "site/src/statement_views.Say.changed: Changed figure": "La cifra cambió",
  "site/src/statement_views.Say.displaced: “{name}” has gone from the table, and its name has since been given to another.": "“{name}” salió de la tabla, y su nombre pasó después a otra fila o columna.",
  "site/src/statement_views.Say.figure_is: The table gives {figure}.": "La tabla da {figure}.",
  "site/src/statement_views.Say.growth: % change from {from} to {to}": "variación % de {from} a {to}",
  "site/src/statement_views.Say.harmless: Harmless movement": "Ajuste sin efecto",
  "site/src/statement_views.Say.highest_in: {row} is highest · {measure}": "{row} en primer lugar · {measure}",
  "site/src/statement_views.Say.millions: in millions": "en millones",
  "site/src/statement_views.Say.missing: A number for {row} is missing.": "Falta un dato de {row}.",
  "site/src/statement_views.Say.names_rival: These words name {rival}, but it’s {row} that is checked.": "Estas palabras nombran a {rival}, pero lo que se coteja es {row}.",
  "site/src/statement_views.Say.no_column: The table has no column “{name}”.": "La tabla no tiene la columna “{name}”.",
  "site/src/statement_views.Say.no_direction: This tie doesn’t say whether its row rose or fell. Once the table has its numbers, tie it again.": "Este vínculo no dice si su fila subió o bajó. Cuando la tabla tenga sus números, vincúlalo de nuevo.",
  "site/src/statement_views.Say.no_row: The table has no row “{name}”.": "La tabla no tiene la fila “{name}”.",
  "site/src/statement_views.Say.no_start: A percent change can’t start from zero or less.": "Una variación porcentual no puede partir de cero o menos.",
  "site/src/statement_views.Say.now_fall: It now shows a fall.": "Ahora registra una baja.",
  "site/src/statement_views.Say.now_flat: It now shows no change.": "Ahora no registra cambio.",
  "site/src/statement_views.Say.now_rise: It now shows a rise.": "Ahora registra un alza.",
  "site/src/statement_views.Say.ones: as it is": "tal cual",
  "site/src/statement_views.Say.overtaken: First place goes to {names}.": "El primer lugar es de {names}.",
  "site/src/statement_views.Say.overturned: Overturned claim": "Afirmación refutada",
  "site/src/statement_views.Say.summary: “{row}” is a summary row, so totals and rankings leave it out.": "“{row}” es una fila de resumen, así que no entra en los totales ni en las clasificaciones.",
  "site/src/statement_views.Say.thousands: in thousands": "en miles",
  "site/src/statement_views.Say.tied: It’s tied with {names}.": "Empata con {names}.",
  "site/src/statement_views.Say.total_of: All rows · {measure}": "Todas las filas · {measure}",
  "site/src/statement_views.Say.unchanged: Matches": "Coincide",
  "site/src/statement_views.Say.unchecked: Can’t be checked": "No se puede cotejar",
  "site/src/statement_views.Say.untied: These words are marked, but aren’t tied to anything.": "Estas palabras están marcadas, pero no tienen vínculo.",
  "site/src/statement_views.Say.value_of: {row} · {measure}": "{row} · {measure}",
  "site/src/status_badge.Say.correcting: Being corrected": "En corrección",
  "site/src/status_badge.Say.draft: Draft": "Borrador",
  "site/src/status_badge.Say.needs_rewording: Needs rewording": "Hay que reescribir",
  "site/src/status_badge.Say.published: Published": "Publicada",
  "site/src/status_badge.Say.returned: Sent back": "Devuelta",
  "site/src/status_badge.Say.waiting: Waiting for an editor": "Espera aprobación",
  "site/src/story_editor.Say.body: Story": "Texto",
  "site/src/story_editor.Say.change: Change": "Cambiar",
  "site/src/story_editor.Say.change_tie: Change tie {number}": "Cambiar el vínculo {number}",
  "site/src/story_editor.Say.drafted_note: Note drafted from the latest numbers": "Aclaración redactada con los números más recientes",
  "site/src/story_editor.Say.is_private: Readers see none of this until an editor approves it.": "Los lectores no ven nada de esto hasta que un editor lo apruebe.",
  "site/src/story_editor.Say.no_statements: Nothing is tied yet. Select a figure or a claim in the text, and tie it to the table.": "Aún no hay vínculos. Selecciona una cifra o una afirmación del texto y vincúlala a la tabla.",
  "site/src/story_editor.Say.note: Your own note to readers": "Tu propia aclaración para los lectores",
  "site/src/story_editor.Say.note_is_needed: Any change to the wording needs one.": "Cualquier cambio al texto necesita una.",
  "site/src/story_editor.Say.note_is_optional: Leave this blank to use the drafted note.": "Déjala en blanco para usar la aclaración ya redactada.",
  "site/src/story_editor.Say.preview: Preview": "Vista previa",
  "site/src/story_editor.Say.save: Save the draft": "Guardar el borrador",
  "site/src/story_editor.Say.tie: Tie the selected words": "Vincular la selección",
  "site/src/story_editor.Say.tie_headline: Tie the headline’s selected words": "Vincular la selección del titular",
  "site/src/story_editor.Say.tie_hint: Tied words get a mark, as in [[1|12.5]], which readers never see.": "Lo vinculado lleva una marca, como [[1|12.5]], que los lectores no ven.",
  "site/src/story_editor.Say.title: Edit the story": "Editar la nota",
  "site/src/story_editor.Say.untie: Untie": "Desvincular",
  "site/src/story_editor.Say.untie_number: Untie {number}": "Desvincular {number}",
  "site/src/story_editor.Say.update: Update from the table": "Actualizar desde la tabla",
  "site/src/table_changes.Say.column: The column “{was}” was renamed “{now}”.": "La columna “{was}” pasó a llamarse “{now}”.",
  "site/src/table_changes.Say.now_ordinary: “{row}” is no longer marked as a summary.": "“{row}” dejó de ser una fila de resumen.",
  "site/src/table_changes.Say.now_summary: “{row}” was marked as a summary.": "“{row}” se marcó como resumen.",
  "site/src/table_changes.Say.row: The row “{was}” was renamed “{now}”.": "La fila “{was}” pasó a llamarse “{now}”.",
  "site/src/table_changes.Say.since_approval: In the table, since this story was last approved": "En la tabla, desde la última aprobación de esta nota",
  "site/src/table_editor.Say.effects: If you save these numbers": "Si guardas estos números",
  "site/src/table_editor.Say.keep_mine: Keep my numbers": "Conservar mis números",
  "site/src/table_editor.Say.leave: Leave without saving this table?": "¿Salir sin guardar esta tabla?",
  "site/src/table_editor.Say.new_table: New table": "Nueva tabla",
  "site/src/table_editor.Say.overtaken: {name} has saved a newer revision since you began.": "{name} guardó otra revisión desde que empezaste.",
  "site/src/table_editor.Say.revise: Revise the numbers": "Actualizar los números",
  "site/src/table_editor.Say.save: Save the table": "Guardar la tabla",
  "site/src/table_editor.Say.see_theirs: See what changed": "Ver qué cambió",
  "site/src/table_editor.Say.source: Source": "Fuente",
  "site/src/table_editor.Say.source_example: The agency, and which release": "La dependencia y la fecha de corte",
  "site/src/table_editor.Say.take_theirs: Start again from theirs": "Partir de su revisión",
  "site/src/table_editor.Say.title: Title": "Título",
  "site/src/table_editor.Say.unreadable: This will show once the table is fit to save.": "Aparecerá cuando la tabla se pueda guardar.",
  "site/src/table_screen.Say.added: new": "nueva",
  "site/src/table_screen.Say.changes: In this revision": "En esta revisión",
  "site/src/table_screen.Say.confirm_delete: Delete this table and all its revisions?": "¿Eliminar esta tabla y todas sus revisiones?",
  "site/src/table_screen.Say.delete: Delete the table": "Eliminar la tabla",
  "site/src/table_screen.Say.history: Revisions": "Revisiones",
  "site/src/table_screen.Say.is_old: This is revision {number}, which has since been replaced.": "Esta es la revisión {number}, que ya fue reemplazada.",
  "site/src/table_screen.Say.missing: missing": "sin dato",
  "site/src/table_screen.Say.removed: Removed in this revision: {names}": "Se quitó en esta revisión: {names}",
  "site/src/table_screen.Say.revision: Revision {number}": "Revisión {number}",
  "site/src/table_screen.Say.stories: Stories tied to it": "Notas vinculadas",
  "site/src/table_screen.Say.summary: summary": "resumen",
  "site/src/table_screen.Say.yes_delete: Delete": "Eliminar",
  "site/src/tables_screen.Say.about: When an agency revises its numbers, revise them here, and every story is checked again.": "Cuando una dependencia revise sus números, actualízalos aquí y cada nota se cotejará de nuevo.",
  "site/src/tables_screen.Say.no_tables: There are no tables yet.": "Aún no hay tablas.",
  "site/src/tables_screen.Say.revision: Revision": "Revisión",
  "site/src/tables_screen.Say.rows: Rows": "Filas",
  "site/src/tables_screen.Say.saved: Last saved": "Último cambio",
  "site/src/tables_screen.Say.source: Source": "Fuente",
  "site/src/tables_screen.Say.table: Table": "Tabla",
  "site/src/tie_dialog.Say.column: Column": "Columna",
  "site/src/tie_dialog.Say.from: Since column": "Respecto a la columna",
  "site/src/tie_dialog.Say.highest: The highest": "El más alto",
  "site/src/tie_dialog.Say.holds: That’s true of the table today.": "Hoy es cierto según la tabla.",
  "site/src/tie_dialog.Say.is_fall: The words say that it fell, so drop the minus": "El texto dice que bajó: quitar el signo menos",
  "site/src/tie_dialog.Say.is_growth: As a percent change from another column": "Como variación porcentual respecto a otra columna",
  "site/src/tie_dialog.Say.places: Decimals": "Decimales",
  "site/src/tie_dialog.Say.row: Row": "Fila",
  "site/src/tie_dialog.Say.scale: Written": "Se escribe",
  "site/src/tie_dialog.Say.sort: What the words state": "Qué dicen las palabras",
  "site/src/tie_dialog.Say.tie: Tie": "Vincular",
  "site/src/tie_dialog.Say.title: Tie to the table": "Vincular a la tabla",
  "site/src/tie_dialog.Say.total: A total": "Un total",
  "site/src/tie_dialog.Say.value: A value": "Un valor",
  "site/src/tie_dialog.Say.will_read: The story will read": "La nota dirá",
  "site/src/tying.Problem.already_tied: Some of those words are already tied. Change that tie, or select other words.": "Algunas de esas palabras ya tienen vínculo. Cámbialo o selecciona otras.",
  "site/src/tying.Problem.has_changed: The story has changed since you chose these words. Cancel, and choose them again.": "La nota cambió desde que elegiste estas palabras. Cancela y vuelve a elegirlas.",
  "site/src/tying.Problem.no_words: Select the words that make the claim, within one paragraph.": "Selecciona las palabras de la afirmación, dentro de un solo párrafo.",
  "site/src/tying.Problem.several_numbers: There are several numbers in those words. Select just one.": "Hay varios números en esas palabras. Selecciona solo uno.",
  "site/src/tying.Problem.too_long: The story has no room for that.": "Eso ya no cabe en la nota.",
  "site/src/typed_sheet.Problem.all_summaries: At least one row has to be ordinary, and not a summary.": "Al menos una fila debe ser ordinaria, y no de resumen.",
  "site/src/typed_sheet.Problem.column_name: Give each column a name of up to 80 characters.": "Dale a cada columna un nombre de hasta 80 caracteres.",
  "site/src/typed_sheet.Problem.not_a_number: “{typed}” ({row}, {column}) isn’t a number like 12,400.5, with up to 14 digits and 4 decimals.": "“{typed}” ({row}, {column}) no es un número como 12,400.5, de hasta 14 dígitos y 4 decimales.",
  "site/src/typed_sheet.Problem.paired_twice: Only one name can be paired with “{name}”.": "Solo se puede emparejar un nombre con “{name}”.",
  "site/src/typed_sheet.Problem.row_name: Give row {number} a name of up to 80 characters.": "Dale a la fila {number} un nombre de hasta 80 caracteres.",
  "site/src/typed_sheet.Problem.size: A table has 1 to 200 rows and 1 to 12 columns of numbers.": "Una tabla tiene de 1 a 200 filas y de 1 a 12 columnas de números.",
  "site/src/typed_sheet.Problem.uneven: The row “{row}” doesn’t have one cell for each heading.": "La fila “{row}” no tiene una celda por cada encabezado.",
  "site/src/typed_sheet.Problem.unreadable: That can’t be read as a table. Check its quotation marks.": "No se puede leer como tabla. Revisa las comillas.",
  "text: (what you haven't saved will be lost)": "(se perderá lo que no hayas guardado)",
  "text: A change made by the previous account may or may not have been saved.": "No se sabe si se guardó un cambio de la cuenta anterior.",
  "text: A change wasn't kept, because its item has been closed, replaced or removed.": "No se conservó un cambio, porque su elemento se cerró, se reemplazó o se eliminó.",
  "text: A claim about a percent change has no direction, so it has to be tied again.": "Una afirmación sobre una variación porcentual no registra si es alza o baja, así que hay que vincularla de nuevo.",
  "text: A claim’s tie is new or has moved, but its text still names the old leader or another rival. Name the tie’s own row in the tied words.": "El vínculo de una afirmación es nuevo o cambió, pero su texto aún nombra a quien tenía el primer lugar o a otro rival. Nombra en el texto vinculado la fila de ese vínculo.",
  "text: A digit touches the figure “{figure}” (tie {number}), so readers would see another number.": "Hay un dígito pegado a la cifra “{figure}” (vínculo {number}), así que los lectores verían otro número.",
  "text: A password has to be 1 to 4,096 bytes.": "Una contraseña debe tener de 1 a 4,096 bytes.",
  "text: A service that this site needs isn't available. Please try again.": "Un servicio que este sitio necesita no está disponible. Inténtalo de nuevo.",
  "text: A story can have up to 200 ties.": "Una nota puede tener hasta 200 vínculos.",
  "text: A story uses this table, so it can’t be deleted.": "Una nota usa esta tabla, así que no se puede eliminar.",
  "text: A tie goes by pairings that this table doesn’t have.": "Un vínculo se basa en emparejamientos que esta tabla no tiene.",
  "text: A tie’s mark is damaged. Mend or remove the stray [[ or ]] in the text.": "La marca de un vínculo está dañada. Repara o quita los [[ o ]] sueltos del texto.",
  "text: Another tab is sending this.": "Otra pestaña lo está enviando.",
  "text: Cancel": "Cancelar",
  "text: Choose one of the options.": "Elige una de las opciones.",
  "text: Continue here": "Continuar aquí",
  "text: Discard": "Descartar",
  "text: Discard all of your changes, including the ones that you've just made?": "¿Descartar todos tus cambios, incluso los que acabas de hacer?",
  "text: Discard them all": "Descartarlos todos",
  "text: Dismiss": "Cerrar",
  "text: Done": "Listo",
  "text: Enter a headline of up to 300 characters.": "Escribe un titular de hasta 300 caracteres.",
  "text: Enter a name of up to 100 characters.": "Escribe un nombre de hasta 100 caracteres.",
  "text: Enter a name of up to 80 characters.": "Escribe un nombre de hasta 80 caracteres.",
  "text: Enter a number from 1 to 9999.": "Escribe un número del 1 al 9999.",
  "text: Enter a number that's at most 4.": "Escribe un número no mayor que 4.",
  "text: Enter a whole number.": "Escribe un número entero.",
  "text: Enter up to 200 characters.": "Escribe hasta 200 caracteres.",
  "text: It was saved": "Sí se guardó",
  "text: It wasn't saved": "No se guardó",
  "text: It will keep trying.": "Seguirá intentándolo.",
  "text: Keep it to 4,000 characters.": "No pases de 4,000 caracteres.",
  "text: Keep mine": "Conservar lo mío",
  "text: Keep the story to 30,000 characters.": "La nota no puede pasar de 30,000 caracteres.",
  "text: Keep them": "Conservarlos",
  "text: Notifications": "Avisos",
  "text: OK": "Aceptar",
  "text: Only an editor can approve a story or send it back.": "Solo un editor puede aprobar o devolver una nota.",
  "text: Only its author or an editor can change this story.": "Solo quien la firma o un editor puede cambiar esta nota.",
  "text: Only whoever added a table, or an editor, can delete it.": "Solo quien agregó una tabla o un editor puede eliminarla.",
  "text: Part of it may have been done, so please check.": "Puede que se haya hecho una parte. Compruébalo.",
  "text: Part of this form may not have loaded. Continue anyway?": "Puede que parte del formulario no haya cargado. ¿Continuar de todos modos?",
  "text: Please sign in.": "Inicia sesión.",
  "text: Reload": "Recargar",
  "text: Say why, in up to 1,000 characters.": "Explica por qué, en 1,000 caracteres o menos.",
  "text: See it": "Verlo",
  "text: Sign in again first.": "Primero vuelve a iniciar sesión.",
  "text: Signing out. Please keep this page open while your changes are sent.": "Cerrando sesión. No cierres la página mientras se envían tus cambios.",
  "text: Some changes haven't been saved. Sign out anyway?": "Hay cambios sin guardar. ¿Cerrar sesión de todos modos?",
  "text: Some of what you typed was missed while the form was busy. Please check the form before you send it.": "Se perdió parte de lo que escribiste mientras el formulario estaba ocupado. Revísalo antes de enviarlo.",
  "text: Some tied words aren’t true of the table, or can’t be checked. Reword them or change their ties.": "Hay datos vinculados que no coinciden con la tabla o no se pueden cotejar. Reescríbelos o cambia sus vínculos.",
  "text: Someone else revised this table while you were editing it, so nothing was saved.": "Alguien más actualizó esta tabla mientras la editabas, así que no se guardó nada.",
  "text: Something that you sent earlier may not have been saved.": "Puede que algo que enviaste antes no se haya guardado.",
  "text: Something that you sent earlier wasn't saved.": "Algo que enviaste antes no se guardó.",
  "text: Something wasn't saved, because you were being signed in or out. Please try again.": "Algo no se guardó, porque estabas abriendo o cerrando sesión. Inténtalo de nuevo.",
  "text: Something went wrong.": "Algo salió mal.",
  "text: That account has been disabled.": "Esa cuenta está desactivada.",
  "text: That account needs a code to sign in, and this page can't take one.": "Esa cuenta necesita un código para entrar, y esta página no lo admite.",
  "text: That changed just as you pressed it, so nothing was done. Please check it and press again.": "Eso cambió justo al presionarlo, así que no se hizo nada. Revísalo y presiona de nuevo.",
  "text: That code is wrong or has expired.": "Ese código es incorrecto o ya venció.",
  "text: That could be two numbers. Write {whole} or {decimal}.": "Podrían ser dos números distintos. Escribe {whole} o {decimal}.",
  "text: That didn't get through, and wasn't saved. Please try again.": "No llegó y no se guardó. Inténtalo de nuevo.",
  "text: That didn't go through, because this has changed since you saw it. Please check it and try again.": "No se hizo, porque esto cambió desde que lo viste. Revísalo e inténtalo de nuevo.",
  "text: That email address already has an account. If it's yours, sign in.": "Ese correo ya tiene una cuenta. Si es tuya, inicia sesión.",
  "text: That isn't a valid email address.": "Ese correo no es válido.",
  "text: That isn't a valid name or email address.": "Ese nombre o correo no es válido.",
  "text: That isn't your current password.": "Esa no es tu contraseña actual.",
  "text: That isn't your password.": "Esa no es tu contraseña.",
  "text: That name or email address already has an account.": "Ese nombre o correo ya tiene una cuenta.",
  "text: That name or email address already has an account. If it's yours, sign in.": "Ese nombre o correo ya tiene una cuenta. Si es tuya, inicia sesión.",
  "text: That password is too common.": "Esa contraseña es demasiado común.",
  "text: That was saved, but the server's reply was lost. Please reload the page.": "Se guardó, pero se perdió la respuesta del servidor. Recarga la página.",
  "text: That was saved, but this page couldn't be brought up to date. {reason}": "Se guardó, pero no se pudo actualizar la página. {reason}",
  "text: That was saved, but this page is out of date. Please reload it.": "Se guardó, pero esta página está desactualizada. Recárgala.",
  "text: That was the same as your earlier try, so it's been saved only once.": "Era igual a tu intento anterior, así que se guardó una sola vez.",
  "text: That wasn't saved, because the server can't be reached. Please try again.": "No se guardó, porque no hay conexión con el servidor. Inténtalo de nuevo.",
  "text: That wasn't saved, because this has changed since you opened it. Please check it and try again.": "No se guardó, porque esto cambió desde que lo abriste. Revísalo e inténtalo de nuevo.",
  "text: The change that this page was checking on was saved after all.": "El cambio que se estaba comprobando sí se guardó.",
  "text: The form that you sent before this page loaded was saved.": "El formulario que enviaste antes de cargar esta página sí se guardó.",
  "text: The form was busy, so it didn't take what you typed: “{text}”": "El formulario estaba ocupado y no recibió lo que escribiste: “{text}”",
  "text: The form was busy, so your last press didn't count.": "El formulario estaba ocupado, así que tu último clic no contó.",
  "text: The password can't be the name that you sign in with.": "La contraseña no puede ser el nombre con el que entras.",
  "text: The password is too long. It can be at most {count} bytes.": "La contraseña es muy larga. El máximo es de {count} bytes.",
  "text: The password is too long. It can have at most {count} characters.": "La contraseña es muy larga. El máximo es de {count} caracteres.",
  "text: The password is too short. It needs at least {count} characters.": "La contraseña es muy corta. Necesita al menos {count} caracteres.",
  "text: The server can't be reached. Please try again.": "No hay conexión con el servidor. Inténtalo de nuevo.",
  "text: The server didn't answer. Please try again.": "El servidor no respondió. Inténtalo de nuevo.",
  "text: The server isn't answering, so your change may not have been saved. This page will keep checking.": "El servidor no responde, y puede que tu cambio no se haya guardado. La página seguirá comprobándolo.",
  "text: The server refused that.": "El servidor lo rechazó.",
  "text: The server refused to sign you out, so you may still be signed in.": "El servidor no cerró tu sesión, y puede que siga abierta.",
  "text: The story has no text yet.": "La nota aún no tiene texto.",
  "text: The wording has changed, so readers need a note that says how.": "El texto cambió, así que los lectores necesitan una aclaración.",
  "text: There have been too many attempts. Try again later.": "Hubo demasiados intentos. Inténtalo más tarde.",
  "text: There have been too many tries. Please wait a while, and try again.": "Hubo demasiados intentos. Espera un poco e inténtalo de nuevo.",
  "text: There's no such story.": "Esa nota no existe.",
  "text: There's no such table. It may have been deleted.": "Esa tabla no existe. Puede que la hayan eliminado.",
  "text: There's nothing at this address.": "No hay nada en esta dirección.",
  "text: These couldn't be put back:": "No se pudo recuperar lo siguiente:",
  "text: This browser is too old for this page, so parts of it may not work.": "Este navegador es muy antiguo, y puede que partes de la página no funcionen.",
  "text: This changed to “{text}” while you were editing.": "Esto cambió a “{text}” mientras editabas.",
  "text: This changed while you were editing.": "Esto cambió mientras editabas.",
  "text: This device can't store all of your changes, so keep this page open.": "Este dispositivo no puede almacenar todos tus cambios. No cierres la página.",
  "text: This form hasn't finished loading. Please try again.": "El formulario no ha terminado de cargar. Inténtalo de nuevo.",
  "text: This is only for the newsroom. Ask an admin to make you a reporter.": "Esto es solo para la redacción. Pide a un administrador el rol de reportero.",
  "text: This is required.": "Este campo es obligatorio.",
  "text: This is the same as what readers already see.": "Es igual a lo que los lectores ya ven.",
  "text: This isn't valid.": "Esto no es válido.",
  "text: This link has been used or has expired.": "Este enlace ya se usó o venció.",
  "text: This may already have been saved. Please check once you have a connection, and then say which.": "Puede que esto ya se haya guardado. Compruébalo cuando tengas conexión e indícalo aquí.",
  "text: This may or may not have been saved. Please check.": "No se sabe si esto se guardó. Compruébalo.",
  "text: This page changed as it loaded, so nothing was done. Please try again.": "La página cambió al cargar, así que no se hizo nada. Inténtalo de nuevo.",
  "text: This page changed before you could answer “{text}”": "La página cambió antes de que respondieras “{text}”",
  "text: This page couldn't be brought up to date. It will keep trying.": "No se pudo actualizar la página. Seguirá intentándolo.",
  "text: This page did not load fully.": "La página no cargó por completo.",
  "text: This page has changed, and your text may not have been saved. You had typed: “{text}”": "La página cambió, y puede que tu texto no se haya guardado. Habías escrito: “{text}”",
  "text: This page is finding out whether this was saved.": "La página está comprobando si esto se guardó.",
  "text: This page is out of date. Please reload it.": "Esta página está desactualizada. Recárgala.",
  "text: This site can't send email yet.": "Este sitio aún no puede enviar correos.",
  "text: This site has no room to save that. Please try again later.": "Este sitio no tiene espacio para guardar eso. Inténtalo más tarde.",
  "text: This wasn't saved. Please send it again.": "Esto no se guardó. Envíalo de nuevo.",
  "text: This wasn't sent, because what you sent before may have been saved.": "No se envió, porque puede que tu envío anterior se haya guardado.",
  "text: This wasn't sent, because you've continued it in another tab.": "No se envió, porque lo continuaste en otra pestaña.",
  "text: Those details don't match an account.": "Esos datos no corresponden a ninguna cuenta.",
  "text: Use theirs": "Usar lo suyo",
  "text: Waiting for the server. Please keep this page open.": "Esperando al servidor. No cierres la página.",
  "text: What you had typed here has been put back.": "Se recuperó lo que habías escrito aquí.",
  "text: You aren't allowed to do that.": "No tienes permiso para hacer eso.",
  "text: You don't have enough storage left for that.": "No te queda espacio suficiente para eso.",
  "text: You need an invitation to join.": "Necesitas una invitación para registrarte.",
  "text: You removed a row.": "Quitaste una fila.",
  "text: You sign in with your organization's account, so you can't add another way to sign in.": "Entras con la cuenta de tu organización, así que no puedes agregar otra forma de entrar.",
  "text: You typed this earlier, and it hasn't been saved.": "Escribiste esto antes y no se ha guardado.",
  "text: You typed this in another tab, and it hasn't been saved.": "Escribiste esto en otra pestaña y no se ha guardado.",
  "text: You're signed in now. Please try again.": "Ya abriste sesión. Inténtalo de nuevo.",
  "text: You're signed out on this device. Waiting for the server.": "Cerraste sesión en este dispositivo. Esperando al servidor.",
  "text: You've already been invited. To choose a password, open the link in your invitation. If that's lost or has expired, ask to be invited again.": "Ya tienes una invitación. Abre su enlace para elegir una contraseña. Si se perdió o venció, pide otra.",
  "text: Your account has been created. Please sign in.": "Tu cuenta quedó creada. Inicia sesión.",
  "text: Your earlier try may have been saved, so this one wasn't sent. Please check, and try again if you still need to.": "Puede que tu intento anterior se haya guardado, así que este no se envió. Compruébalo y repítelo si hace falta.",
  "text: Your earlier try was saved, so this one wasn't sent. Please check.": "Tu intento anterior se guardó, así que este no se envió. Compruébalo.",
  "text: Your last change may not have been saved before you left. Please check.": "Puede que tu último cambio no se haya guardado antes de salir. Compruébalo.",
  "text: Your last change wasn't saved before you left.": "Tu último cambio no se guardó antes de salir.",
  "text: {reason} An earlier try may have been saved, so please check.": "{reason} Puede que un intento anterior se haya guardado. Compruébalo.",
  "text: “{name}” is there twice. Give each row and column its own name.": "“{name}” aparece dos veces. Dale su propio nombre a cada fila y columna.",
  "text: “{was}” can’t be paired with “{now}”. Pair each lost name with just one new name, and each new name just once.": "“{was}” no se puede emparejar con “{now}”. Empareja cada nombre que se pierde con un solo nombre nuevo, y cada nombre nuevo una sola vez."
}
